// These tests, and those in scenes/, run the real main on a simulated network and clock, so a wait
// takes no time and a race can be repeated.
import server/scenarios { run_command }
import ./scenes/clients { sign_in }

with scenarios

const tokens = "HOME_TOKENS="
  + ["ark", "bark", "tern"].map(home => "{home}:secret-token-of-the-{home}").join(",")

// Starts the broker, and signs the home `ark` in on a connection of that name.
pub fn with_server(options: [Str] = [], scenario: fn()) {
  scenarios.run(main, settings: ["--listen", "127.0.0.1:8090", tokens] + options, () => {
    sign_in("ark", "ark")
    scenario()
  })
}

test "the broker doesn't start with a home that no subscriber could name" {
  scenarios.run(
    main,
    autostart: false,
    settings: ["HOME_TOKENS=a/b:secret-token-of-a-home"],
    () => { expect run_command("--listen 127.0.0.1:8090").exit_code == 2 },
  )
}

test "the broker doesn't start with a period of zero" {
  scenarios.run(main, autostart: false, settings: [tokens], () => {
    option = each("--max-silence", "--outage-after")
    expect run_command("--listen 127.0.0.1:8090 {option} 0s").exit_code == 2
  })
}

test "the broker doesn't start with a negative history" {
  scenarios.run(main, autostart: false, settings: [tokens], () => {
    expect run_command("--listen 127.0.0.1:8090 --history=-1s").exit_code == 2
  })
}
