// What the list and the plan have in common as output. Each waits until its sweep has succeeded.

// This much of it waits in memory, and any more in a temporary file.
pub const buffer_bytes = 256 * 1024

// Which parts are printed. --all asks for every need.
pub table Contents | header: Str                    | plan_header: Str {
  purchases        | "part,needed,stock,buy\n"      | "part,due,needed,stock,buy,order_by\n"
  every_need       | "part,needed,stock,buy,make\n" | "part,due,needed,stock,buy,make,order_by\n"
}
