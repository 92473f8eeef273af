// The values that each sensor gives during a replay, in order.
import ./expressions { Word }
import ./program { Sensor }

pub type Readings { waiting: List<Deque<Word>> }

pub data BadReadings { line: Int, message: Text }

pub fn Readings.empty(sensors: [Sensor]) -> Readings {
  Readings { waiting: sensors.map(_ => Deque<Word>()) }
}

// Each line has a sensor's name and some of its values. A later line adds to an earlier one.
pub fn Readings.parse(text: Str, sensors: [Sensor]) -> Readings fails BadReadings {
  var readings = Readings.empty(sensors)
  for index, whole_line in text.lines() {
    line = index + 1
    words = whole_line.cut_text("//").0.words().list()
    name = words.first() else continue
    sensor = sensors.find_where(sensor => sensor.name == name)
      else fail BadReadings { line, message: "the program has no sensor named `{name}`" }
    for word in words[1..] {
      value = parse_word(word) else fail BadReadings {
        line,
        message: "`{word}` isn't a whole number that fits in 32 bits",
      }

      readings.waiting[sensor].push_back(value)
    }
  }

  readings
}

// Puts each sensor's later values after those that it has. Both are for the same sensors.
pub fn Readings.append(edit self, later: Readings) {
  for sensor, values in later.waiting {
    for value in values { @waiting[sensor].push_back(value) }
  }
}

fn parse_word(text: Str) -> Word? { i32.of(try text.to_int()) }

// Readings as proofs see them.
pub type Queues = [[Word]]

pub spec fn Readings.queues(self) -> Queues { @waiting.map(queue => queue.items()) }

pub spec fn next_of(queues: Queues, sensor: Size) -> Word? { (try queues.get(sensor)).first() }

pub spec fn without_next(queues: Queues, sensor: Size) -> Queues {
  if next_of(queues, sensor) is none {
    queues
  } else {
    queues.with_item_at(sensor, queues[sensor][1..])
  }
}

// Returns the sensor's next value, and keeps returning it until it's consumed.
pub fn Readings.peek(self, sensor: Size) -> Word? {
  claim result == next_of(@queues(), sensor)

  @waiting[sensor].first()
}

pub fn Readings.consume(edit self, sensor: Size) {
  claim @queues() == without_next((old self).queues(), sensor)

  _ = @waiting[sensor].pop_front() else panic("only a reading that was taken is consumed")
}

fn parse_for_test(text: Str) -> Readings {
  Readings.parse(text, [Sensor { name: "probe", cost: 1 }, Sensor { name: "scale", cost: 1 }])
}

test "each sensor has its own queue" {
  var readings = parse_for_test("// morning\nprobe -4 // cold\r\n\nscale 9\n probe\t5\n")
  expect readings.peek(0) == -4 and readings.peek(1) == 9
  readings.consume(0)
  expect readings.peek(0) == 5 and readings.peek(1) == 9
  readings.consume(0)
  expect readings.peek(0) is none
}

test "a bad line is refused" {
  line = each("prob 1", "probe 1.5", "probe 2147483648", "7")
  expect parse_for_test("scale 1\n{line}") fails BadReadings { line: 2, .. }
}
