import ./probe { Probe }

const sample = """
  # Hall 2
  floor 6 4.5

  probe inlet 1.5 1.2 22.4  # on the face of a rack that comes later
  rack A01 1.2 1.2 0.6 1.2
  blocked pillar 5.5 4 0.5 0.5

  """

test "a plan with every kind of line" {
  plan = parse(each(sample, "\u{feff}" + sample.replace("\n", "\r\n")))
  expect plan.floor == Floor {
    width: 6000,
    depth: 4500,
    obstacles: [
      Rectangle { x: 1200, y: 1200, width: 600, depth: 1200 },
      Rectangle { x: 5500, y: 4000, width: 500, depth: 500 },
    ],
  }

  expect plan.racks == [Zone { name: "A01", area: plan.floor.obstacles[0] }]

  position = Point { x: 1500, y: 1200 }
  square = Point { x: 1500, y: 1199 }
  expect plan.probes == [Probe { name: "inlet", position, square, state: :live(22.4) }]
}

fn mistake_in(line: Str) -> Mistake? {
  _ = parse("{sample}{line}\n") catch refused {
    :at_line(7, mistake) = refused else panic("the wrong line was blamed: {refused}")
    return mistake
  }

  none
}

test "a mistake is reported with its line" {
  expect mistake_in("fan 1 1") == :unknown_line
  expect mistake_in("floor 6 4.5") == :second_floor
  expect mistake_in("rack 1 1 1 1") == :bad_obstacle
  expect mistake_in("probe p 1 1 20 C") == :bad_probe
  expect mistake_in("probe p -1 1 20") == :bad_length
  expect mistake_in("rack r 1 1 0 1") == :zero_size
  expect mistake_in("probe p 1.5 1.201 20") == :buried_probe
}

test "a rack or a probe may touch a wall, but not cross it" {
  expect mistake_in(
    each("rack r 5 0 1 1", "rack r 0 4 1 0.5", "probe p 6 1 20", "probe p 1 4.5 20")
  ) is none
  expect mistake_in(each("rack r 5 0 1.001 1", "rack r 0 4 1 0.501")) == :off_floor
  expect mistake_in(each("probe p 6.001 1 20", "probe p 1 4.501 20")) == :off_floor
}

test "a reading has to fit in a half float" {
  expect mistake_in("probe p 1 1 {each("65504", "-65504", "22.400000000000002")}") is none
  expect mistake_in("probe p 1 1 {each("65505", "-65505", "nan", "inf", "1e999", "22,4")}")
    == :bad_reading
}

test "a plan needs a floor and a probe" {
  expect parse("probe p 1 1 20\n") fails :at_line(1, :floor_not_first)
  expect parse("floor 6\n") fails :at_line(1, :floor_not_first)
  expect parse(each("\n", "floor 6 4\n")) fails :no_probes
}

test "a plan with no last line end is cut short, whatever is on that line" {
  expect parse(sample + each(" ", "\t", "\u{c}", "#", "# done", "fan")) fails :cut_short
  expect parse(each("", "\u{feff}")) fails :cut_short
}

test "a damaged plan is read or refused, without a panic" (position: u16, new_byte: u8?) {
  var bytes = copy sample.bytes
  at = Int(position) % bytes.size
  if new_byte is some(byte) { bytes[at] = byte } else { bytes.truncate(at) }
  _ = parse(bytes.utf8_lossy() + each("", "\n")) catch _ { return }
}

test "a comment doesn't swallow the probe after a lone carriage return" {
  plan = parse("floor 4 1\nprobe a 0.5 0.5 20 # ok\rprobe b 2.5 0.5 40\r")
  expect plan.probes.map(probe => probe.name) == ["a", "b"]
}

table LineEnd | text: Str {
  lf          | "\n"
  cr_lf       | "\r\n"
  cr          | "\r"
}

// How one line is written. None of it changes what the line says.
type Style { has_tabs: Bool, comment: Text?, end: LineEnd }

fn Style.write(self, line: Str) -> Text {
  gap = if @has_tabs { "\t" } else { " " }
  comment = @comment.map(words => "#" + words.replace("\r", "").replace("\n", "")) else ""
  gap + line.replace(" ", gap) + comment + @end.text
}

test "comments, spacing and line ends change neither a plan nor the line that's blamed" (
  styles: [Style; 6],
) {
  lines = ["", "floor 6 4.5", "probe a 1 1 20", "rack r 2 2 1 1", "", "probe b 5 1 40"]
  var text = ""
  for index, line in lines { text.add(styles[index].write(line)) }

  (plan, plain) = (parse(text), parse(lines.join("\n") + "\n"))
  expect plan.floor == plain.floor and plan.probes == plain.probes
  expect parse(text + "fan 1 1\n") fails :at_line(7, :unknown_line)
}

test "wherever a plan is cut, it's refused or it has just the lines before the cut" (
  styles: [Style; 4],
) {
  lines = ["floor 6 4.5", "probe a 1 1 20.25", "", "probe b 5 1 31.5"]
  readings_so_far: List<List<F64>> = [[], [20.25], [20.25], [20.25, 31.5]]
  var text = ""
  for index, line in lines {
    // The first character of a CR LF is already a line end.
    style = styles[index]
    written = style.write(line)
    for at, character in written.char_list() {
      text.push_char(character)
      if at < written.char_count() - style.end.text.size {
        expect parse(text) fails :cut_short
      } else if index == 0 {
        expect parse(text) fails :no_probes
      } else {
        expect parse(text).probes.map(probe => F64(probe.reading())) == readings_so_far[index]
      }
    }
  }
}

// With so few names, they often repeat. The last two look alike, but aren't the same.
table Name | text: Str {
  lower    | "a"
  upper    | "A"
  longer   | "aa"
  accented | "\u{e1}"
  combined | "a\u{301}"
}

type Kind = probe | rack | blocked

test "a plan is refused just when two of its probes have one name" (lines: List<(Kind, Name)>) {
  var text = "floor 9 2\nprobe first 0 0 20\n", earlier = List<(Name, Int)>()
  for index, (kind, name) in lines {
    number = index + 3
    place = if kind == :probe { "{index % 9} 0.5 20" } else { "0 1 1 1" }
    longer = "{text}{kind.name} {name.text} {place}\n"
    if kind == :probe and earlier.first_where(probe => probe.0 == name) is some((_, first_line)) {
      expect parse(longer) fails :repeated_name(RepeatedName {
        name: name.text,
        first_line,
        second_line: number,
      })

      text.add("# left out\n")
    } else {
      text = longer
      if kind == :probe { earlier.push((name, number)) }
    }
  }

  expect parse(text).probes.size == 1 + earlier.size
}

test "a probe's line is refused if it's there twice, word for word" {
  expect parse(sample + "probe inlet 1.5 1.2 22.4\n") fails :repeated_name(RepeatedName {
    name: "inlet",
    first_line: 4,
    second_line: 7,
  })
}

test "an aisle may lie over racks and blocked areas, and blocks nothing" {
  plan = parse(sample + "aisle cold 1 0 5 4.5\n")
  area = Rectangle { x: 1000, y: 0, width: 5000, depth: 4500 }
  expect plan.aisles == [Zone { name: "cold", area }]
  expect plan.floor == parse(sample).floor and plan.probes == parse(sample).probes
}

test "an aisle's lengths follow a rack's rules" {
  expect mistake_in(each("aisle 0 0 6 4", "aisle cold one 0 0 6 4")) == :bad_aisle
  expect mistake_in(each("aisle a -1 0 6 4", "aisle a 0 0 5.0005 4")) == :bad_length
  expect mistake_in(each("aisle a 0 0 0 4", "aisle a 0 0 6 0")) == :zero_size
  expect mistake_in(each("aisle a 0 0 6.001 4", "aisle a 0 0.501 6 4")) == :off_floor
  expect parse("aisle a 0 0 1 1\nfloor 1 1\n") fails :at_line(1, :floor_not_first)
}

fn refusal_of(text: Str) -> Text? {
  _ = parse(text) catch refused { return "{refused}" }
  none
}

test "a probe on an aisle's edge takes the higher side, unless a rack or a wall is there" {
  hall = "floor 4 3\naisle cold 1 1 3 1\nrack r 2 2 1 1\n"
  expect refusal_of("{hall}probe p {each("1 1.5", "1.5 1", "4 1.5", "2.5 2")} 20\n") is none
  expect refusal_of("{hall}probe p {each("0.999 1.5", "1.5 2", "2 2", "3 2")} 20\n")
    == "line 2: aisle cold has no probes"
}

test "a plan with no probes at all is refused for its aisle" {
  expect refusal_of("floor 4 3\naisle cold 1 1 3 1\n") == "line 2: aisle cold has no probes"
}

// Each has a probe in its first square millimeter.
fn two_aisles(first: Str, second: Str, x: Int, y: Int, width: Int, depth: Int) -> Text {
  "floor 9 9\naisle {first} 3 3 2 2\naisle {second} {x} {y} {width} {depth}\n"
    + "probe a 3 3 20\nprobe b {x} {y} 20\n"
}

test "aisles may touch, but are refused if they share any floor" {
  (x, y, width, depth) = (each(2..=5), each(2..=5), each(1, 4), each(1, 4))
  is_shared =
    [3, 4].any(column => x <= column < x + width) and [3, 4].any(row => y <= row < y + depth)

  refusal = refusal_of(two_aisles("west", "east", x, y, width, depth))
  expect refusal == if is_shared { "line 3: aisle east overlaps west, on line 2" } else { none }
}

test "an aisle may share its name with a rack or a probe, but not with an aisle" {
  expect refusal_of(two_aisles("a", "A", 0, 0, 1, 1) + "rack a 8 8 1 1\n") is none
  expect refusal_of(two_aisles("a", "a", 0, 0, 1, 1))
    == "line 3: there's already an aisle named a, on line 2"
}

test "probes that are all dead are reported before the aisles' faults, and no probes after them" {
  (aisle, fault) = each(
    ("aisle west 2 0 2 1", "line 3: there's already an aisle named west, on line 2"),
    ("aisle east 2 0 2 1", "line 3: aisle east overlaps west, on line 2"),
    ("aisle east 3 0 1 1", "line 2: aisle west has no probes"),
  )

  hall = "floor 4 1\naisle west 0 0 3 1\n{aisle}\n"
  expect refusal_of(hall) == fault
  expect refusal_of("{hall}probe a 0.5 0.5 dead\nprobe b 3.5 0.5 dead\n")
    == "all of the plan's probes are dead"
}
