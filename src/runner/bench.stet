// The simulators that are running, each a child process that's known by its device's key.
import children { Children }
import exec
import json
import tasks
import protocol/messages { Factory, Reply, Request }
import ./workspace { Address }

// A capsule is sent in pieces, so that dozens of devices don't each need a copy of it here.
const piece_size = 256 << 10

// The runner may be suspended in the middle of a wait, so no wait counts for more than this.
const longest_wait = 100ms

// `ended` is a process's last event. `errors` is what it wrote to standard error.
internal type Event = replied(Reply) | garbled | ended(status: exec.ExitStatus, errors: Text)

internal type Bench {
  folder: Address,
  timeout: Duration,
  processes: Children<Int>,
  links: Map<Int, Link> = Map(),
  time_left: Map<Int, Duration> = Map(),  // for each process that's running, and isn't being killed
  events: Deque<(Int, Event)> = Deque(),
}

// What's on its way to or from one process.
type Link {
  output: List<u8> = [],
  errors: List<u8> = [],
  upload: Upload? = none,
  is_late: Bool = false,
}

type Upload { bytes: Frozen<List<u8>>, sent: Size = 0 }

// A simulator is killed if it takes longer than `timeout` to boot or to answer a request. Only
// the time that's spent waiting in `next` counts, since nothing is sent or heard at any other time.
internal fn Bench.new(folder: Address, timeout: Duration) -> Bench {
  Bench { folder, timeout, processes: Children.new(max_queued_bytes: 2 * piece_size) }
}

// Powers a device on. Its last process has to have `ended`. A failure to start comes as that event.
internal fn Bench.launch(edit self, key: Int, flash: Str, factory: Factory) {
  options = exec.Start {
    input: :pipe,
    output: :pipe,
    error: :pipe,
    group: :new_group,
    input_permit: exec.any_input(),  // A simulator reads requests and capsules, and runs neither.
  }

  started = exec.start(simulator_command(@folder, flash, factory), options)
  is_new = @processes.add(key, started, stop: exec.StopOptions { signal: :kill })
  if not is_new { panic("a device has one simulator at a time") }
  @links[key] = Link {}
  @time_left[key] = @timeout
}

// `DeviceOptions` in main.stet reads these options.
fn simulator_command(folder: Address, flash: Str, factory: Factory) -> Command {
  settings = factory.settings
  if_installed = exec.any_argument(if settings.skip_installed { "skip" } else { "reinstall" })
  fingerprint = exec.any_argument(factory.owner?.fingerprint)
  name = exec.any_argument(factory.owner?.device)
  id = exec.any_argument(folder.id)
  path = exec.any_argument(folder.path)
  place = exec.any_argument(flash)

  // Only an option's value can be filled in, and no option can be added to a Command. So the flag
  // --allow-downgrade takes a second copy, which has to be the same in every other way. Give any
  // new option a value, as --if-installed has.
  if settings.allow_downgrade {
    """
      /proc/self/exe device --version {factory.version} --trial-boots {settings.trial_boots}
      --if-installed={if_installed} --allow-downgrade
      --inputs={fingerprint} --name={name} --folder-id {id} -- {path} {place}
      """
  } else {
    """
      /proc/self/exe device --version {factory.version} --trial-boots {settings.trial_boots}
      --if-installed={if_installed}
      --inputs={fingerprint} --name={name} --folder-id {id} -- {path} {place}
      """
  }
}

// A request to a process that has died is dropped, and its `ended` follows.
internal fn Bench.send(edit self, key: Int, request: Request) {
  claim any Children<Int>.send(_, to, sent) returned _ {
    to == key and messages.is_line_for(sent, request)
  }

  @renew_time(key)
  if @processes.send(key, request.line()) is :full { panic("the last request has been answered") }
}

// Sends the capsule that follows a request to stage it.
internal fn Bench.upload(edit self, key: Int, bytes: Frozen<List<u8>>) {
  @link(key).upload = Upload { bytes }
  @continue_upload(key)
}

fn Bench.continue_upload(edit self, key: Int) {
  var upload = @link(key).upload.take() else return
  while upload.sent < upload.bytes.size {
    piece = upload.bytes.value[upload.sent..].first_items(piece_size)
    if @processes.send(key, piece) is not :queued { break }
    upload.sent += piece.size
  }

  @link(key).upload = upload
}

// Resets a device or cuts its power, and its simulator ends as `canceled`. Both are a SIGKILL,
// since a child ignores any other signal that the runner's caller does.
internal fn Bench.kill(edit self, key: Int) {
  _ = @time_left.swap_remove(key)
  @processes.stop(key)
}

// Asks the simulator to exit.
internal fn Bench.power_off(edit self, key: Int) {
  @renew_time(key)
  @processes.close(key)
}

// Waits for the next event. Returns none once every process has ended.
internal fn Bench.next(edit self) -> (Int, Event)? {
  while @events.is_empty() and not @processes.is_empty() {
    @kill_the_late()
    @wait()
    while @processes.next() is some(news) { @take_in(news) }
  }

  @events.pop_front()
}

fn Bench.renew_time(edit self, key: Int) {
  if edit @time_left.get(key) is some(left) { left = @timeout }
}

fn Bench.kill_the_late(edit self) {
  for key in @time_left.filter_map((key, left) => if left <= 0s { key } else { none }) {
    @link(key).is_late = true
    @kill(key)
  }
}

fn Bench.wait(edit self) {
  start = Clock.monotonic()
  tasks.limit_waits(longest_wait, () => @processes.wait())
  waited = min(Clock.monotonic() - start, longest_wait)
  for _, edit left in @time_left { left -= waited }
}

fn Bench.take_in(edit self, news: children.Event<Int>) {
  match news {
    :output(key, bytes) => {
      @link(key).output.extend(bytes)
      while @link(key).next_line() is some(line) { @events.push_back((key, event_of(line))) }
    }
    :error(key, bytes) => @link(key).errors.extend(bytes)
    :writable(key) => @continue_upload(key)
    :exited(key, result) => {
      errors = @link(key).errors.trim().utf8_lossy()
      status = if @link(key).is_late { :timed_out } else { result.status }
      _ = @time_left.swap_remove(key)
      @events.push_back((key, :ended(status, errors)))
    }
  }
}

fn event_of(line: [u8]) -> Event {
  :replied(json.decode<Reply>(line) catch _ { return :garbled })
}

fn Bench.link(self, key: Int) -> edit Link { @links.get(key) else panic("the device was launched") }

fn Link.next_line(edit self) -> List<u8>? {
  end = try @output.find('\n')
  rest = @output.split_off(end + 1)
  replace(edit @output, rest)
}
