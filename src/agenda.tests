import cores

locked port Numbers = Agenda<Int> { add, next_turn, end_turn }

type Ledger { done: List<Int> = [] }

fn Ledger.record(edit self, number: Int) { @done.push(number) }
fn Ledger.all(self) -> List<Int> { @done }

locked port Done = Ledger { record, all }

test "cores that work at once do each job once, including those that are added late" {
  simulate(() => {
    changed = tasks.Notify.new()
    with Numbers = Agenda<Int>.new([1], changed), Done = Ledger {} {
      cores.each(3, _ => {
        while changed.wait_for_item(() => Numbers.next_turn()) is :ok(:run(number)) {
          if number < 4 { Numbers.add([2 * number, 2 * number + 1]) }
          Done.record(number)
          Numbers.end_turn()
        }

        // No core leaves while there may be more to do.
        expect Done.all().sorted() == [1, 2, 3, 4, 5, 6, 7]
      })
    }
  })
}
