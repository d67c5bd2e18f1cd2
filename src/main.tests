// These tests run the real main on a simulated machine.
import server/scenarios { run_command }

fn with_game(scene: fn()) { scenarios.run(main, autostart: false, scene) }

test "a game runs to its last turn, and reads no further" with scenarios {
  with_game(() => {
    // In this deal, one discovery is never reported.
    run = run_command("--seed 1", input: "wait 47\nwait\nwait\n")
    expect run.exit_code == 0 and run.stderr == ""
    expect run.stdout.starts_with("THROUGH THE ICE PLUME (seed 1)\n")
    expect run.stdout.count("Your move for turn") == 2
    expect run.stdout.contains("\n\nYour move for turn 48?")
    expect run.stdout.contains("\nThe mission is over.\nRecord of firsts")
  })
}

test "a game ends sooner if every discovery has been reported" with scenarios {
  with_game(() => {
    // A warning stops this line once, after turn 20.
    run = run_command("--seed 7", input: "wait 47\ngo\nwait\nwait\n")
    expect run.exit_code == 0 and run.stdout.count("Your move for turn") == 2
    expect run.stdout.count("is FIRST to report") == 10
    expect run.stdout.contains("\nThe mission is over.\nRecord of firsts")
  })
}

test "the turn that ends the game can't be taken back" with scenarios {
  with_game(() => {
    run = run_command("--seed 1", input: "wait 47\nundo\nwait 2\nundo\n")
    expect run.exit_code == 0 and run.stdout.contains("\nTurn 47 is taken back.\n")
    expect run.stdout.count("taken back") == 1
    expect run.stdout.contains("\nThe mission is over.\nRecord of firsts")
  })
}

test "the end of the input is the same as quit" with scenarios {
  with_game(() => {
    ended = run_command("--seed 7", input: "down\r\nwait 2")
    expect ended == run_command("--seed 7", input: "down\nwait 2\nquit\nup\n")
    expect ended.exit_code == 0 and ended.stdout.contains("You leave after turn 3 of 48.")
  })
}

test "the seed that's shown plays the same game again" with scenarios {
  with_game(() => {
    dealt = run_command("", input: "spray\n")
    seed = dealt.stdout.cut_text("(seed ").1?.cut(')').0 else panic("no seed was shown")
    expect run_command("--seed {seed}", input: "spray\n") == dealt
  })
}

test "a seed has to be a number" with scenarios {
  with_game(() => { expect run_command("--seed many").exit_code == 2 })
}
