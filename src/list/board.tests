// Returns a board with no input files, for the tests of the queue.
pub fn board_without_input(budget: Budget, changed: tasks.Notify) -> Board {
  Board { workers: budget.workers, feeds: [], intake: Intake.new(budget), outboxes: [[]], changed }
}
