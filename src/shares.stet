// The memory that the sensors' histories have between them, and who forgets when it's used up.
import shared_state { Queue, Table, Visitor }
import ./sensor { Sensor }

// Finding donors looks at every sensor, so many are noted at once. Their names take memory too.
const max_donors = 256

pub type Shares {
  pub readonly budget: Size,
  pub readonly used: Size = 0,
  pub readonly holders: Size = 0,  // how many sensors' histories take any of it
  donors: Queue<Text> = Queue(),   // sensors that were found to be over their share, largest first
}

pub fn Shares.new(budget: Size) -> Shares { Shares { budget } }

pub fn Shares.visit_tables(edit self, edit visitor: Visitor) { @donors.visit(edit visitor) }

// Notes that one sensor's history has gone from one size in bytes to another.
pub fn Shares.resize(edit self, before: Size, after: Size) {
  @used += after - before
  @holders += after.sign() - before.sign()
}

pub fn Shares.is_used_up(self) -> Bool { @used > @budget }

pub fn Shares.is_over_share(self, sensor: Sensor) -> Bool {
  claim result == (sensor.history.memory() * @holders > @budget)

  i128(sensor.history.memory()) * @holders > @budget
}

// Returns the sensor that has to forget, now that `grown` has used up the budget. The larger of it
// and a donor does, so that it can grow at the cost of a sensor that has stopped publishing.
pub fn Shares.choose(edit self, sensors: Table<Text, Sensor>, grown: Str) -> Text {
  require @is_used_up()
  claim @budget == old @budget and @used == old @used and @holders == old @holders
  claim sensors.get(result) is some(sensor) and @is_over_share(sensor)

  // A donor may have been erased since it was noted.
  while @donors.first() is some(name)
      and not (sensors.get(name) is some(donor) and @is_over_share(donor)) {
    @donors.pop_front()
  }

  sensor = sensors.at(grown)
  if @donors.is_empty() {
    if @is_over_share(sensor) { return grown }
    for name in @find_donors(sensors) { @donors.push_back(name) }
  }

  name = @donors.first() else panic("some sensor holds at least the average")
  donor = sensors.at(name)
  if not @is_over_share(donor) { panic("a donor is over its share") }
  if sensor.history.memory() > donor.history.memory() { grown } else { name }
}

fn Shares.find_donors(self, sensors: Table<Text, Sensor>) -> List<Text> {
  var names = List<Text>()
  sensors.each((name, sensor) => {
    if names.size < max_donors and @is_over_share(sensor) { names.push(name) }
  })

  names.sorted_by(name => -sensors.at(name).history.memory())
}
