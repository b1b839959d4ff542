// Reading the input.
import io
import sim
import server/scenarios { main_host, run_command, write_file }
import ../main { with_tool }
import ./helpers { most_operations, output_of, with_model }

test "byte-order marks at the start of any line are dropped" with scenarios {
  with_tool(() => {
    _ = output_of("init m --slots 16 --rate 0.5")
    expect output_of(
      "train m",
      "\u{feff}1 price=1\n\u{feff}\n\u{feff}\u{feff}0 lunch=1\n\u{feff}? price=1\n",
    ) == "0.5545451142191999\n"
    expect output_of("score m", "\u{feff}price=1\n\u{feff}price=1\nprice=1\n\u{feff}")
      == "0.5545451142191999\n".repeat(3)
  })
}

test "an input file that shrinks is said to have changed" with scenarios {
  command = each("train", "score")
  operation = each(1..=most_operations)
  with_model(() => {
    write_file("input", "\n".repeat(5000))
    (result, _) = sim.pause_at_file_operation(
      operation,
      1m,
      () => run_command("{command} m input"),
      _ => main_host().run_function(() => {
        io.open_to_write("input").resize(1) catch _ { panic("it can be cut") }
      }),
    )

    // It can only finish if the file was cut before it was opened, or after it had been read.
    if result.exit_code == 0 {
      expect result.stdout.lines().size is 0 | 1 | 5000
    } else {
      expect (result.exit_code, result.stderr)
        == (2, "trainer: \"input\": the file changed while it was read\n")
    }
  })
}
