// The lines that clients send and receive. README.md describes them.
import ./reading { Number, Reading, Time, Value }

pub const max_line_size = 512
const max_name_size = 64

const name_characters =
  ascii_set_where(c => c is 'a'..='z' | 'A'..='Z' | '0'..='9' | '-' | '_' | '.')

pub type Command = publish(token: Text) | reading(sensor: Text, reading: Reading)

pub type Refusal =
  | bad_command
  | bad_token
  | try_later
  | bad_name
  | bad_time
  | bad_value
  | out_of_order
  | in_the_future
  | too_many_sensors
  | full

pub fn Refusal.line(self) -> Text { "error {@name}\n" }

pub fn parse_command(line: [u8]) -> Command {
  text = line.utf8() else fail Refusal.bad_command
  match text.words().list() {
    ["publish", token] => :publish(token)
    ["reading", sensor, time, value] => :reading(parse_name(sensor), parse_reading(time, value))
    else => fail Refusal.bad_command
  }
}

// What subscribers call a home's sensor.
pub fn full_name(home: Str, sensor: Str) -> Text { "{home}/{sensor}" }

pub fn is_name(text: Str) -> Bool {
  1 <= text.size <= max_name_size and text.bytes.all(byte => name_characters.has(byte))
}

fn parse_name(text: Str) -> Text {
  if not is_name(text) { fail Refusal.bad_name }
  text
}

fn parse_reading(time: Str, value: Str) -> Reading {
  Reading {
    time: parse_time(time) else fail Refusal.bad_time,
    value: parse_value(value) else fail Refusal.bad_value,
  }
}

fn parse_time(text: Str) -> Time? { Time.of(try text.to_int()) }

fn parse_value(text: Str) -> Value? { Value.of(try Number.read(text)) }
