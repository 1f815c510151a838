// A broker that sends each subscriber only enough of a sensor's readings to redraw them within that
// subscriber's tolerance. HOME_TOKENS lists who may publish, as in `home-1:TOKEN,home-2:TOKEN`.

import cli
import net
import runtime
import tasks
import server/config
import server/listener
import ./broker { Shared }
import ./home_session
import ./outbox
import ./protocol
import ./seats { SeatList, Seats }
import ./sensor { Span, Timing }
import ./shutdown
import ./subscriber_session
import ./subscribers
import ./talk
import ./timers

// Lines leave an outbox only to be sent, and a home or a subscriber acts only through a connection.
claim never uses outbox.Outbox.take_output except [subscriber_session.send_output]
claim never uses broker.Broker.publish except [talk.handle_connection]
claim never uses broker.Broker.declare_outage except [talk.handle_connection]
claim never uses broker.Broker.postpone_outage except [talk.handle_connection]
claim never uses broker.Broker.erase except [talk.handle_connection]
claim never uses broker.Broker.join except [talk.handle_connection]

claim never uses broker.Broker.stop except [
  shutdown.stop_at_sigterm,
  subscriber_session.serve_subscriber,
]

// Every event is queued by one of these, each of which claims that it waits for the subscribers.
claim never uses subscribers.Subscribers.deliver except [home_session.answer_home, timers.tick]

type Period = Duration where it > 0s

data Options is cli.Cli {
  listen: net.Address,        // where sensors and subscribers connect
  outage_after: Period = 1m,  // how long a sensor may go without a reading before that is an outage
  // how long a subscriber may go without a point before it gets the newest reading
  max_silence: Period = 5m,
  history: Span = 72h,  // how far back from its newest reading a sensor remembers
}

// The exit code is 2 for a bad option or setting, and 1 for any other failure.
fn main() {
  Options { listen: address, outage_after, max_silence, history } = cli.read<Options>("broker")
  tokens = config.tokens_from_env("HOME_TOKENS")
  if not tokens.names().all(home => protocol.is_name(home)) {
    fail config.exit_error(
      2,
      "a home in HOME_TOKENS needs a name of 1 to 64 letters, digits, -, _ or .",
    )
  }

  seat_list = SeatList(talk.options.effective_max_connections())
  timing = Timing { outage_after, max_silence, history }
  memory_limit = runtime.read(:memory_limit) else Size.largest()
  with Shared = broker.new(timing, memory_limit), Seats = take seat_list {
    has_listened = listener.serve(
      address.host,
      address.port,
      talk.options,
      port => Console.line("listening on {address.line_with_port(port)}"),
      connection => talk.handle_connection(edit connection, tokens),
      talk.send_goodbye,
      background: () => _ = tasks.all(timers.keep_time, shutdown.stop_at_sigterm),
    )
    if not has_listened { tasks.quit(1) }
  }
}
