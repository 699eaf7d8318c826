// Data that earlier builds saved.
import codec
import server/scenarios { checkpoint, kill, move_clock, send_sigterm, start }
import ../main { expect_due, expect_takes, send, set_up, sign_on, with_server_on }

with scenarios

// What an earlier build left in its folder at SIGTERM. wxyz had a separation of 60, and had taken
// its latest card in `play_minute`.
data OldData { play_minute: Int, log_hex: List<Text> }

// From the last build without rests. hits held `a1 ABBA | Waterloo`.
const untitled_waterloo = OldData {
  play_minute: 29_988_787,
  log_hex: [
    "0a0a0a0a0a0a0a0a0a0a0a0a0a0a0a0a0a0a0a0a0a0a0a0a0a0a0a0a0a0a0a0a0a0a0a0a0a0a0a0a0a0a0a0a0a",
    "0a32343730313130313631202332203137390a0a3333303939393336383220302052c1ebd9c145b94468697473",
    "c1ebd9c228474468697473846c2dd85dfa6e01e94857617465726c6f6f42613144414242414461626261c1ebd9",
    "c2894b447778797a183cc3a81a447778797a44616262611bb397c9010a0a323138343231333439362031200a",
  ],
}

// From the last build without rests. b held `b1 ABBA | Call Me`, which was taken, and a held
// `a1 ABAB | Waterloo`.
const untitled_call_me = OldData {
  play_minute: 29_989_007,
  log_hex: [
    "0a0a0a0a0a0a0a0a0a0a0a0a0a0a0a0a0a0a0a0a0a0a0a0a0a0a0a0a0a0a0a0a0a0a0a0a0a0a0a0a0a0a0a0a0a",
    "0a0a323832383137313638202332203231390a0a3231303630313437303620302052c1ebd9c145b94162c1ebd9",
    "c228474162846c2dd85dfa6e01e94743616c6c204d6542623144414242414461626261c1ebd9c145b94161c1eb",
    "d9c228474161846c2dd85dfa6e01e94857617465726c6f6f42613144414241424461626162c1ebd9c2894b4477",
    "78797a183cc3a81a447778797a44616262611b8f98c9010a0a323138343231333439362031200a",
  ],
}

// From the last build that saved plays station by station. hits held `a1 ABBA | Waterloo`, which
// was taken, and `c1 ABBA | Believe`.
const titled_waterloo = OldData {
  play_minute: 29_989_007,
  log_hex: [
    "0a0a0a0a0a0a0a0a0a0a0a0a0a0a0a0a0a0a0a0a0a0a0a0a0a0a0a0a0a0a0a0a0a0a0a0a0a0a0a0a0a0a0a0a0a",
    "0a33353433303636323535202332203238350a0a3431333130383239363920302052c1ebd9c145b94468697473",
    "c1ebd9c2284744686974738500006c2dd85d496bfa6e024742656c69657665426331826c2dfa6e4762656c6965",
    "766544616262614441424241c1ebd9c2284744686974738500006c2dd85d496bfa6e024857617465726c6f6f42",
    "6131826c2dfa6e4877617465726c6f6f44616262614441424241c1ebd9c2894b447778797a183cc3a81a447778",
    "797a44616262611b8f98c901c3b544447778797a826c2dfa6e4877617465726c6f6f44616262611b8f98c9010a",
    "0a323138343231333439362031200a",
  ],
}

// From the first build that saved plays by artist and song. It had opened `untitled_call_me`, set a
// rest of 180 in a, and made a1 `Cher | Believe`, which was taken 119 minutes after b1.
const titled_and_untitled = OldData {
  play_minute: 29_989_126,
  log_hex: [
    "0a0a0a0a0a0a0a0a0a0a0a0a0a0a0a0a0a0a0a0a0a0a0a0a0a0a0a0a0a0a0a0a0a0a0a0a0a0a0a0a0a0a0a0a0a",
    "0a33303531323832303532202333203239390a0a3235363438323638373520302052c1ebd9c145b94162c1ebd9",
    "c2284741628500006c2dd85d496bfa6e024743616c6c204d65426231826c2dfa6e4663616c6c6d654461626261",
    "4441424241c1ebd9c145b94161c1ebd9c2284741618500006c2dd85d496bfa6e024742656c6965766542613182",
    "6c2dfa6e4762656c6965766544636865724443686572c1ebd9c2894b447778797a183cc1ebd9c3d82844777879",
    "7a416118b4c24b574461626261a1028e37c4821b8f98c90100c2ace4826c2dfa6e4762656c6965766544636865",
    "72a1028e37c4821b0699c901000a0a323138343231333439362031200a",
  ],
}

// Starts this build on that folder, in the minute of the play.
fn with_old_data(saved: OldData, scene: fn()) {
  log = codec.from_hex(saved.log_hex.join("")) else panic("it isn't hex")
  unused_log = "\n{"-".repeat(62)}\n"
  with_server_on([("data/state_machine.0", unused_log), ("data/state_machine.1", log)], () => {
    move_clock(Duration.from_ms(saved.play_minute * 60_000 - checkpoint().at))
    scene()
  })
}

// ## Plays that were saved with no title

test "cards and plays that were saved before titles had keys still open" {
  with_old_data(untitled_waterloo, () => {
    sign_on("wxyz", 60)
    move_clock(59m)
    expect send("wxyz", "TAKE hits 0") == "TIMEOUT"
    move_clock(1m)
    expect send("wxyz", "TAKE hits 0") == "CARD a1 ABBA | Waterloo"
  })
}

test "a play that was saved with no title counts for its artist alone" {
  with_old_data(untitled_waterloo, () => {
    move_clock(30m)
    set_up(["STATION wxyz 60", "REST hits 180"])
    expect_due("director", "hits", "OK 1, a1 30 0")
    move_clock(30m)
    expect_takes("director", "hits", "a1")
    expect_due("director", "hits", "OK 1, a1 60 180")
  })
}

test "a play that was saved with no title follows its artist's cards through edits" {
  with_old_data(untitled_waterloo, () => {
    move_clock(30m)
    set_up(["STATION wxyz 60", "REST hits 180"])
    for artist in ["Stonewal Jackson", "Stonewall Jackson"] {
      set_up(["EDIT a1 {artist} | Waterloo"])
      expect_due("director", "hits", "OK 1, a1 30 0")
    }

    expect_takes("director", "hits", "TIMEOUT")
    move_clock(30m)
    expect_takes("director", "hits", "a1")
  })
}

test "a play with no title holds back an edited card for its own separation, and no longer" {
  with_old_data(untitled_waterloo, () => {
    move_clock(60m)
    set_up(["STATION wxyz 60", "ADD hits c1 ABBA | Believe"])
    expect_takes("director", "hits", "a1 TIMEOUT")
    set_up(["EDIT c1 Cher | Believe"])
    expect_takes("director", "hits", "c1")
  })
}

test "a play with no title follows its card, though its artist has a later play with a title" {
  was_abba = each(false, true)
  between_edits = each("nothing", "kill", "stop")
  with_old_data(untitled_call_me, () => {
    if was_abba { set_up(["REMOVE a1", "ADD a a1 ABBA | Waterloo"]) }
    set_up(["STATION wxyz {if was_abba { 0 } else { 60 }}"])
    expect_takes("director", "a", "a1")
    set_up(["STATION wxyz 60", "EDIT a1 ABBA | Waterloo"])
    if between_edits != "nothing" {
      if between_edits == "kill" { kill() } else { send_sigterm() }
      start([])
    }

    for request in ["STATION wxyz 60", "EDIT b1 Blondie | Call Me"] {
      expect send("again", request) == "OK"
    }

    expect_takes("again", "b", "TIMEOUT")
    move_clock(60m)
    expect_takes("again", "b", "b1")
  })
}

// ## Plays that were saved with their titles

test "a play that an earlier build saved with its title follows no other song" {
  with_old_data(titled_waterloo, () => {
    set_up(["STATION wxyz 60", "REST hits 180", "EDIT c1 Cher | Believe"])
    expect_due("director", "hits", "OK 2, c1 0 0, a1 60 180")
    expect send("director", "TAKE hits 0") == "CARD c1 Cher | Believe"
  })
}

test "rests and both kinds of play still open from rows that hold every station's plays" {
  with_old_data(titled_and_untitled, () => {
    set_up(["STATION wxyz 120", "EDIT b1 Blondie | Call Me"])
    expect_due("director", "a", "OK 1, a1 120 180")
    expect_due("director", "b", "OK 1, b1 1 0")
  })
}
