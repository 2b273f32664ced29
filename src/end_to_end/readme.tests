import server/scenarios { run_command }
import ../main { with_program }

const readme: [u8] = embed "../../README.md"

test "the example in README.md runs as shown" with scenarios {
  with_program(() => {
    [before, shown, _] = readme.utf8_lossy().split_text("```").map(part => "{part}")
      else panic("it should have one example")
    expect before.contains("    tmp/main --day 12\n") and before.contains("Type `pull 800`")

    sample = shown.trim_prefix("text")
    expect sample.contains("THE GRAND ROAD, PURI")
    expect run_command("--day 12", input: "pull 800\n").stdout.contains("{sample}Madhab Babu bows")
  })
}
