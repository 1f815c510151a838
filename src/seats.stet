// The connections that subscribers hold. The rest of the listener's are left for the homes.
must only panic explicitly

import net

pub shared port Seats = SeatList { admit }

// A seat is held until its socket is closed, which may be well after its subscriber has left: the
// listener first sends the last lines, and waits for a client that's still sending or receiving.
pub type SeatList { connection_count: Size, sockets: List<net.ConnId> = [] }
  // A tenth of the connections are left for homes.
  claim 10 * (@connection_count - @sockets.size) >= @connection_count

// `connection_count` is how many connections the broker has room for.
pub fn SeatList.new(connection_count: Size) -> SeatList { SeatList { connection_count } }

fn SeatList.is_full(self) -> Bool { @sockets.size >= @connection_count * 9 / 10 }

// Returns whether there was a seat for this connection.
pub fn SeatList.admit(edit self, socket: net.ConnId) -> Bool {
  // Nobody is turned away until nine tenths, rounded down, are taken.
  claim result or 10 * (@sockets.size + 1) > 9 * @connection_count

  // The newcomer is counted, and a seat is given up only for each socket that's found closed.
  claim @sockets.size + Net.is_open.calls.count(call => call.result == false)
    == old @sockets.size + if result { 1 } else { 0 }

  if @is_full() { @sockets.retain(held => Net.is_open(held)) }
  if @is_full() { return false }
  @sockets.push(socket)
  true
}
