// Times the scripts' jobs.
import lookalike { Index, Tree }
import tasks

// Runs a job, and prints how long it took. It fails if the job does, or if it takes more processor
// time than `limit`.
pub fn timed<E: Copy>(what: Str, limit: Duration?, job: concurrent fn() fails E) {
  _ = time_of(what, limit, job)
}

// The same, for a caller that compares times.
pub fn time_of<E: Copy>(what: Str, limit: Duration?, job: concurrent fn() fails E) -> Duration {
  limits = tasks.Limits { cpu: if limit is some(most) { :total(most) } else { :unset } }
  title = if limit is some(most) { "{what}, with a limit of {most}" } else { "{what}" }
  start = Clock.monotonic()
  tasks.isolated(limits, job) catch e {
    Console.print("FAILED: {title}")
    fail e
  }

  took = Clock.monotonic() - start
  Console.print("{title}: {took}")
  took
}

// Returns an index and how long it took to make. A limit that's a multiple of that time follows
// the machine's speed.
pub fn indexed<Label: Key + Copy + Owned>(trees: [Tree<Label>]) -> (Index<Label>, Duration) {
  start = Clock.monotonic()
  index = Index.new(trees)
  took = Clock.monotonic() - start
  Console.print("indexing {trees.sum(tree => tree.size()).with_commas()} nodes: {took}")
  (index, took)
}

// The multiple for a job that should take about as long as indexing. Each such job should need less
// than a tenth of its limit.
pub const ample = 50
