// Tells the hub when a process that it asked to have watched ends.
part of daemon

const watchers_per_batch = 64

const watch_added = tasks.Notify.new()
const watcher_wanted = tasks.Notify.new()

// Keeps a task for each watched process. These are main's own tasks, and not a pool's, since the
// runtime stops those when memory is short and an end would then never be noticed.
// allow(may-not-terminate): it goes a level deeper only for another batch of watched processes.
fn add_watchers(watcher_count: Int) {
  if not watch_added.wait_until(() => Shared.watch_count() > watcher_count) { return }
  _ = tasks.all(
    () => tasks.each_index(watchers_per_batch, _ => watch_processes()),
    () => add_watchers(watcher_count + watchers_per_batch),
  )
}

fn watch_processes() {
  while watcher_wanted.wait_for_item(() => Shared.next_watch()) is :ok(process) {
    if processes.wait_for_end(process) { end_process(process) }
  }
}

fn end_process(process: OsProcess) {
  if Shared.has_busy_participant_in(process) { catch_up() }  // Its last requests go first.
  Shared.process_ended(process)
}
