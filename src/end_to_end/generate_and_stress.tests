// The two commands that make up their own scenarios.
import server/scenarios { CommandResult, run_command }
import ../main { with_tool }

fn count_with(lines: [Text], part: Str) -> Int { lines.count(line => line.contains(part)) }

test "a generated scenario can be played" with scenarios {
  with_tool(() => {
    made = run_command("generate --seed 3 --sites 2 --entries 10")
    expect made.stdout.starts_with("employer employer1\ncollege college2\nrecord ")
    expect run_command("run -", input: made.stdout).exit_code == 0
    expect run_command("generate --sites 0").exit_code == 2
  })
}

test "generate prints a known scenario for a seed" with scenarios {
  steps = """
    employer employer1, college college2, employer employer3, record employer1, record employer3,
    record college2, loss 27, repeat 21, delay 1 32, wait 6, heal, replay college2, wait 13,
    wait 15, crash college2, wait 13, log employer3 apprentice1 5, wait 12, restart college2,
    wait 17, crash employer3, wait 17, restart employer3, wait 18, split college2, loss 35,
    repeat 21, delay 1 32, wait 2, split employer1, log college2 apprentice1 1, wait 18, heal,
    wait 8, wait 14, heal, replay employer1, wait 2, wait 2, crash employer3,
    log college2 apprentice1 4, wait 11, restart employer3, wait 18, crash employer3, loss 33,
    repeat 16, delay 1 12, retire employer1 to college2, wait 19, restart employer3, wait 19,
    wait 14, log college2 apprentice1 1, wait 15, heal, replay college2, wait 17,
    split employer3 college2, wait 2, crash employer3, wait 14, split employer3 employer1,
    wait 10, loss 42, repeat 22, delay 1 58, log college2 apprentice1 7, wait 5,
    restart employer3, retire employer3 to employer1, wait 6, split college2 employer3, wait 11,
    crash employer3, wait 1, restart employer3, wait 9, crash college2, replay employer1,
    correct college2 apprentice1 2 for employer3, wait 20, restart college2, wait 20,
    crash employer1, wait 8, heal, replay employer1, loss 51, repeat 21, delay 1 34, wait 1,
    restart employer1, wait 18, correct college2 apprentice1 4 for employer3, wait 5, heal,
    wait 14, split employer1 employer3, wait 14, crash employer3, wait 15, restart employer3,
    wait 17, crash college2, correct college2 apprentice1 8 for employer3, wait 2,
    restart college2, settle, replay employer1, replay employer3, replay college2
    """

  expected = steps.replace(",\n", "\n").replace(", ", "\n") + "\n"
  with_tool(() => {
    expect run_command("generate --seed 3 --sites 3 --apprentices 1 --entries 8 --successors")
      == CommandResult { stdout: expected }
  })
}

test "generated successors have corrections accepted, and refused for each reason" with scenarios {
  with_tool(() => {
    var corrections = List<Text>()
    for seed in 1..=5 {
      made = run_command("generate --seed {seed} --successors")
      traced = run_command("run - --seed {seed} --trace", input: made.stdout)
      expect traced.exit_code == 0
      for line in traced.stdout.lines() {
        if line.contains(" for ") { corrections.push(line) }
      }
    }

    expect corrections.size - count_with(corrections, "refused") >= 20
    for reason in ["isn't in charge", "too few of those", "has crashed"] {
      expect count_with(corrections, reason) > 0
    }
  })
}

test "a stress run can be played again from its seed" with scenarios {
  with_tool(() => {
    outcome = run_command("stress --runs 1 --seed 4 --sites 3 --entries 20")
    expect outcome.exit_code == 0
    expect outcome.stdout.ends_with("every run settled with the right totals\n")

    made = run_command("generate --seed 4 --sites 3 --entries 20")
    traced = run_command("run - --seed 4 --trace", input: made.stdout).stdout
    expect outcome.stdout.contains(
      "{traced.count("is sent")} sent, {traced.count("is lost")} copies lost"
    )
  })
}

test "stress counts just what its runs print when they're played one by one" with scenarios {
  sizes = "--sites 4 --apprentices 7 --entries 30" + each("", " --successors")
  with_tool(() => {
    var lines = List<Text>()
    for seed in 11..=13 {
      made = run_command("generate --seed {seed} {sizes}")
      traced = run_command("run - --seed {seed} --trace", input: made.stdout)
      for line in traced.stdout.lines() { lines.push(line) }
    }

    entries = lines.filter(line => line.contains(": log ") or line.contains(": correct "))
    refused = entries.count(line => line.contains("refused"))
    crashes = lines.count(line => line.contains(": crash ") and not line.contains("refused"))
    (sent, lost, delivered) = (
      count_with(lines, "is sent"),
      count_with(lines, "is lost"),
      count_with(lines, "is delivered"),
    )
    expect lines.any(line => line.contains(": crash ") and line.contains("refused"))
    expect run_command("stress --runs 3 --seed 11 {sizes}").stdout == """
      entries   {entries.size - refused} accepted, {refused} refused
      messages  {sent} sent, {lost} copies lost, {delivered} delivered
      sites     {crashes} crashed, {count_with(lines, "shuts down")} retired
      every run settled with the right totals

      """
  })
}

test "stress prints known counts for its default seed and sizes" with scenarios {
  with_tool(() => {
    expect run_command("stress --runs 5").stdout == """
      entries   961 accepted, 39 refused
      messages  2321 sent, 1820 copies lost, 2849 delivered
      sites     44 crashed, 10 retired
      every run settled with the right totals

      """
  })
}

test "stress prints known counts with successors" with scenarios {
  expected = """
    entries   319 accepted, 81 refused
    messages  3750 sent, 2912 copies lost, 5331 delivered
    sites     106 crashed, 13 retired
    every run settled with the right totals

    """

  with_tool(() => {
    expect run_command("stress --runs 10 --seed 21 --sites 4 --entries 40 --successors")
      == CommandResult { stdout: expected }
  })
}
