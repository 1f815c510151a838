// The lines that clients send and receive. README.md describes them.
import ./feed { Event }
import ./reading { Number, Reading, Time, Tolerance, Value }

pub const max_line_size = 512
const max_name_size = 64

const name_characters =
  ascii_set_where(c => c is 'a'..='z' | 'A'..='Z' | '0'..='9' | '-' | '_' | '.')

pub type Command =
  | publish(token: Text)
  | reading(sensor: Text, reading: Reading)
  | outage(sensor: Text)
  | erase(sensor: Text)
  | subscribe(name: Text, tolerance: Tolerance, from: Time?)

pub type Refusal =
  | bad_command
  | bad_token
  | try_later
  | bad_name
  | bad_time
  | bad_value
  | bad_tolerance
  | bad_from  // A client is told `bad_time`, but no reading has been lost.
  | out_of_order
  | in_the_future
  | already_subscribed
  | too_many_sensors
  | too_many_subscriptions
  | too_many_tolerances
  | too_slow
  | full
  | no_room_for_events  // A home is told `full`, but no reading has been lost.
  | shutting_down

pub fn Refusal.line(self) -> Text {
  match self {
    :bad_from => "error bad_time\n"
    :no_room_for_events => "error full\n"
    else => "error {@name}\n"
  }
}

// Whether a reading that's refused in this way leaves a hole in what's known of its sensor. One
// that's out of order doesn't, since a home sends readings again after it reconnects.
pub fn Refusal.loses_reading(self) -> Bool {
  self is :bad_value | :bad_time | :in_the_future | :full
}

pub fn event_line(name: Str, event: Event) -> Text {
  match event {
    :point(reading) =>
      "point {name} {reading.time} {reading.value.text().without_trailing_zeros()}\n"
    :outage => "outage {name}\n"
  }
}

// Returns the events' lines, less those of one sensor.
pub fn without_events_of(name: Str, lines: Str) -> Text {
  var others = ""
  for line in lines.split('\n') {
    if line.words().get(1) is some(sensor) and sensor != name { others.add("{line}\n") }
  }

  others
}

pub fn parse_command(line: [u8]) -> Command {
  claim if succeeds and result is :reading(sensor, _) { sensor_of_reading(line) == sensor }
  claim if fails :bad_time | :bad_value { sensor_of_reading(line) is some(name) and is_name(name) }

  text = line.utf8() else fail Refusal.bad_command
  match text.words().list() {
    ["publish", token] => :publish(token)
    ["reading", sensor, time, value] => :reading(parse_name(sensor), parse_reading(time, value))
    ["outage", sensor] => :outage(parse_name(sensor))
    ["erase", sensor] => :erase(parse_name(sensor))
    ["subscribe", name, tolerance] =>
      :subscribe(parse_full_name(name), parse_tolerance(tolerance), none)
    ["subscribe", name, tolerance, from] =>
      :subscribe(parse_full_name(name), parse_tolerance(tolerance), parse_from(from))
    else => fail Refusal.bad_command
  }
}

// The sensor that a `reading` line is about, even if its time or its value can't be read.
pub fn sensor_of_reading(line: [u8]) -> Text? {
  ["reading", sensor, _, _] = (try line.utf8()).words().list() else return none
  sensor
}

// What subscribers call a home's sensor.
pub fn full_name(home: Str, sensor: Str) -> Text { "{home}/{sensor}" }

pub fn is_name(text: Str) -> Bool {
  1 <= text.size <= max_name_size and text.bytes.all(byte => name_characters.has(byte))
}

fn parse_name(text: Str) -> Text {
  if not is_name(text) { fail Refusal.bad_name }
  text
}

fn parse_full_name(text: Str) -> Text {
  (home, sensor) = text.cut('/')
  full_name(parse_name(home), parse_name(sensor else fail Refusal.bad_name))
}

fn parse_reading(time: Str, value: Str) -> Reading {
  Reading {
    time: parse_time(time) else fail Refusal.bad_time,
    value: parse_value(value) else fail Refusal.bad_value,
  }
}

fn parse_time(text: Str) -> Time? { Time.of(try text.to_int()) }

fn parse_from(text: Str) -> Time { parse_time(text) else fail Refusal.bad_from }

fn parse_value(text: Str) -> Value? { Value.of(try Number.read(text)) }

fn parse_tolerance(text: Str) -> Tolerance {
  Tolerance.of(parse_value(text) else fail Refusal.bad_tolerance) else fail Refusal.bad_tolerance
}
