import server/scenarios { run_command }
import ../main { with_program }

const readme: [u8] = embed "../../README.md"

test "the picture in README.md is what the program prints" with scenarios {
  with_program(() => {
    page = readme.utf8_lossy()
    sample = page.split_text("```").list()[1].trim_prefix("text")
    expect sample.contains("THE GRAND ROAD, PURI")
    expect run_command("--day 12", input: "pull 800\n").stdout.contains(sample)
  })
}
