type File = a | b | c
type Step = list(File) | use(File) | roll_back(u8) | forget(u8)

// All that the task had at one mark.
data Snapshot { unused: Map<Text, AnswerId> = Map(), uses: Int = 0 }

test "the log agrees with a whole copy for each mark, and keeps nothing more" (steps: List<Step>) {
  var listings = Listings.new(), snapshots: List<Snapshot> = [Snapshot {}], oldest = 0
  for step in steps {
    mark = snapshots.size - 1
    var next = copy snapshots[mark]
    match step {
      :list(file) => {
        listings.add(file.name)
        next.unused[file.name] = mark
        snapshots.push(next)
      }
      :use(file) => if next.unused.swap_remove(file.name) is some(id) {
        expect listings.use_up(file.name).0 == id
        next.uses += 1
        snapshots.push(next)
      }
      :roll_back(count) => {
        target = max(oldest, mark - Int(count % 4))
        listings.roll_back(target)
        snapshots.truncate(target + 1)
      }
      :forget(count) => {
        oldest = min(oldest + Int(count % 4), mark)
        listings.forget_before(oldest)
      }
    }

    expect listings.mark() == snapshots.size - 1
      and listings.changes.size == listings.mark() - oldest
    expect Snapshot { unused: listings.unused, uses: listings.uses } == snapshots[listings.mark()]
    expect Set.of(listings.answers.keys())
      == Set.of(snapshots[oldest..].flat_map(snapshot => snapshot.unused.values()))
  }
}
