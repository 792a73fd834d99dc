// Runs a month of translators' work, and prints what each part costs.
// The digest at the end covers every answer, so two versions of the package can be compared.
//
// These arguments vary the load:
//   in-turns      Fill the folders in a random order, and not one after another.
//   noise         Fill the files with random bytes.
//   passages      Fill the files with one passage after another from standard input.

import crc
import folderfs { Error, SimulatedDisk, Traffic, Volume }
import io
import random { Rng }

// An old laptop's disk seeks in about 10 ms, and then transfers about 25 MB a second.
const request_time = 10ms
const block_time = 20us

// Without arguments, the answers have to be those that the package gave before it was tuned, when
// the disk took 1,614 s.
const plain_digest: u32 = 0xcc72c7ea
const max_disk_time = 155s

const days = 30
const large_folders = 10
const folder_count = 200

fn folder_path(folder: Int) -> Text { "project{folder}" }

// One name of a file.
data Name { folder: u8, number: u32 }

fn Name.path(self) -> Text { "{folder_path(@folder)}/msg{@number}.po" }

type Month {
  rng: Rng,
  author: Author,
  names: List<Name> = [],
  next_number: u32 = 0,
  digest: u32 = 0,
}

fn main() {
  args = Env.args().map(arg => "{arg}")
  var month = Month { rng: random.new(1), author: Author.new(style_of(args)) }, meter = Meter.new()
  var volume = folderfs.format(SimulatedDisk.new(256 << 20))
  month.fill(edit volume, in_turns: args.has("in-turns"))
  meter.charge("fill", volume.device())
  volume.regroup()
  var disk = volume.unmount()
  meter.charge("first regroup", disk)
  for _ in 0..days { disk = month.work_a_day(disk, edit meter) }

  meter.print()
  Console.print("digest {month.digest.hex(8)}")
  if args.is_empty() {
    if month.digest != plain_digest { panic("an answer has changed") }
    if meter.total().disk() > max_disk_time { panic("the month takes too long on the disk") }
  }
}

fn Month.fill(edit self, edit volume: Volume<SimulatedDisk>, in_turns: Bool) {
  for folder in 0..folder_count {
    volume.make_folder(folder_path(folder))
    for _ in 0..if folder < large_folders { 5000 } else { 100 } { @names.push(@new_name(folder)) }
  }

  if in_turns { @rng.shuffle(edit @names) }
  for name in @names { volume.write_file(name.path(), @author.write()) }
}

fn Month.work_a_day(edit self, take disk: SimulatedDisk, edit meter: Meter) -> SimulatedDisk {
  var volume = folderfs.mount(disk)
  meter.charge("mount", volume.device())
  @survey(edit volume)
  meter.charge("list and search", volume.device())
  for folder in 0..large_folders {
    for _ in 0..5 { @search(edit volume, folder, @author.any_word()) }
  }

  meter.charge("search again", volume.device())
  for _ in 0..300 {
    path = @names[@rng.below(@names.size)].path()
    @note(volume.read_file(path))
    volume.write_file(path, @author.write())
    volume.sync()
  }

  meter.charge("edit and sync", volume.device())
  @reorganize(edit volume)
  volume.regroup()
  unmounted = volume.unmount()
  meter.charge("move and regroup", unmounted)
  unmounted
}

fn Month.survey(edit self, edit volume: Volume<SimulatedDisk>) {
  word = @author.any_word()
  for folder in 0..folder_count {
    for item in volume.list(folder_path(folder)) {
      @note(item.name)
      @note(u64(item.size).le_bytes())
    }

    @search(edit volume, folder, word)
  }
}

fn Month.search(edit self, edit volume: Volume<SimulatedDisk>, folder: Int, word: Str) {
  for name in volume.search(folder_path(folder), word) { @note(name) }
}

fn Month.reorganize(edit self, edit volume: Volume<SimulatedDisk>) {
  for _ in 0..200 {
    index = @rng.below(@names.size)
    folder = @other_folder(@names[index].folder)
    moved = Name { ..@names[index], folder: u8(folder) }
    volume.rename(@names[index].path(), moved.path())
    @names[index] = moved
  }

  for _ in 0..50 {
    existing = copy @names[@rng.below(@names.size)]
    second = @new_name(@other_folder(existing.folder))
    volume.link(existing.path(), second.path())
    @names.push(second)
  }

  for _ in 0..50 {
    volume.remove(@names.swap_remove(@rng.below(@names.size)).path())
  }
}

fn Month.new_name(edit self, folder: Int) -> Name {
  @next_number += 1
  Name { folder: u8(folder), number: @next_number }
}

fn Month.other_folder(edit self, folder: Int) -> Int {
  (folder + 1 + @rng.below(folder_count - 1)) % folder_count
}

fn Month.note(edit self, answer: [u8]) { @digest = crc.crc32c(@digest, answer) }

// Makes up the files' contents.
type Author { rng: Rng, english: List<Text>, basque: List<Text>, style: Style }

type Style = messages | noise | passages(List<u8>, Size)

const vocabulary_size = 8000

fn style_of(args: [Text]) -> Style {
  if args.has("passages") { return :passages(io.read_stdin(), 0) }
  if args.has("noise") { :noise } else { :messages }
}

fn Author.new(take style: Style) -> Author {
  var rng = random.new(2)
  english = vocabulary(edit rng, "b c ch d f g h l m n p r s sh st t th w", "a e ea i o ou u er in")
  basque = vocabulary(edit rng, "b d g h k l m n p r rr s t tx tz z", "a ai ar e en i o u")
  Author { rng, english, basque, style }
}

// The first words are the most common, and the shortest.
fn vocabulary(edit rng: Rng, consonants: Str, vowels: Str) -> List<Text> {
  sounds = [consonants.words().list(), vowels.words().list()]
  List.filled_by(vocabulary_size, rank => {
    var word = ""
    for index in 0..2 + rng.below(3) + u64(rank).bit_width() / 3 {
      word.add(sounds[index % 2][rng.below(sounds[index % 2].size)])
    }

    word
  })
}

// Words are drawn by Zipf's law, as in real text.
fn any_rank(edit rng: Rng) -> Int {
  (F64(vocabulary_size).pow(rng.float()) - 1.0).to_int() else panic("it's below the size")
}

fn Author.any_word(edit self) -> Text { @basque[any_rank(edit @rng)] }

// The sizes are log-normal around 550 bytes, and one in a thousand is from 5 KB to 60 KB.
fn Author.write(edit self) -> List<u8> {
  typical = (550.0 * (1.05 * @rng.normal()).exp()).to_int_clamped(10, 60_000)
  size = if @rng.below(1000) == 0 { @rng.between(5000, 60_000) } else { typical }
  match edit @style {
    :messages => @messages(size)
    :noise => @rng.bytes(size)
    :passages(text, end) => {
      start = if end + size > text.size { 0 } else { end }
      end = start + size
      text[start..end]
    }
  }
}

fn Author.messages(edit self, size: Size) -> List<u8> {
  var text = ""
  while text.size < size {
    count = 1 + @rng.below(9)
    text.add("msgid \"")
    add_words(edit text, edit @rng, @english, count)
    text.add("\"\nmsgstr \"")
    add_words(edit text, edit @rng, @basque, count)
    text.add("\"\n\n")
  }

  text.truncate(size)
  text.into_bytes()
}

fn add_words(edit text: Text, edit rng: Rng, words: [Text], count: Int) {
  for index in 0..count {
    if index > 0 { text.push(' ') }
    text.add(words[any_rank(edit rng)])
  }
}

data Cost { requests: Int = 0, blocks: Int = 0, processor: Duration = 0s }

fn Cost.plus(self, other: Cost) -> Cost {
  Cost {
    requests: @requests + other.requests,
    blocks: @blocks + other.blocks,
    processor: @processor + other.processor,
  }
}

fn Cost.disk(self) -> Duration { request_time * @requests + block_time * @blocks }

// Adds up the cost of each part of the work.
type Meter { parts: Map<Text, Cost> = Map(), traffic: Traffic = Traffic {}, time: MonotonicTime }

fn Meter.new() -> Meter { Meter { time: Clock.monotonic() } }

// Charges a part with all that has happened since the last charge.
fn Meter.charge(edit self, part: Str, disk: SimulatedDisk) {
  traffic = disk.traffic.since(@traffic)
  now = Clock.monotonic()
  edit cost = @parts.get_or_insert(part, Cost {})
  cost = cost.plus(Cost {
    requests: traffic.reads + traffic.writes,
    blocks: traffic.blocks_read + traffic.blocks_written,
    processor: now - @time,
  })

  (@traffic, @time) = (disk.traffic, now)
}

fn Meter.total(self) -> Cost {
  var total = Cost {}
  for _, cost in @parts { total = total.plus(cost) }
  total
}

fn Meter.print(self) {
  print_row("", ["requests", "MiB", "disk s", "CPU s", "total s"])
  for part, cost in @parts { print_cost(part, cost) }
  print_cost("all", @total())
}

fn print_cost(part: Str, cost: Cost) {
  times = [cost.disk(), cost.processor, cost.disk() + cost.processor]
  counts: List<Text> = ["{cost.requests}", "{cost.blocks >> 11}"]
  print_row(part, counts + times.map(time => time.float_seconds().to_fixed(2)))
}

fn print_row(title: Str, cells: [Text]) {
  Console.print(title.pad_end(18) + cells.map(cell => cell.pad_start(10)).join(""))
}
