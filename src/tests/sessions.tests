// Several commands in turn on one model, with all that they print.
import server/scenarios { CommandResult, run_command, write_file }
import ../main { with_tool }
import ./helpers { Kind, no_model, output_of }

fn refusal(exit_code: u8, message: Str) -> CommandResult {
  CommandResult { exit_code, stderr: "trainer: {message}\n" }
}

test "a day's work on a plain model, with some mistakes, gives the answers that it always has"
    with scenarios {
  with_tool(() => {
    write_file(
      "day.txt",
      "1\tprice=2 ad=-1\r\n\r\n0 lunch=1 lunch=.5 b=1\r\n? price=1\r\n1 Price=1e0 gift=3\r\n",
    )
    write_file("ask.txt", "price=1\r\n\nb=1\nlunch=2 gift=1")
    expect run_command("init m {Kind.plain.options()}") == CommandResult {}
    expect run_command("train m day.txt --snapshot-bytes 1")
      == CommandResult { stdout: "0.5403654599594431\n", stderr: "learned 3 events, 3 in all\n" }
    expect output_of("score m ask.txt")
      == "0.5889754980236396\n0.5383805393390733\n0.5889754980236396\n0.46637558459794043\n"

    expect run_command("train m day.txt --after 4")
      == refusal(2, "--after is 4, but the model is only at 3")
    expect run_command("init m --adaptive") == refusal(3, "there's already a model in that folder")
    expect output_of("weights m")
      == "bias 0.15382475886958513\n0 -0.25\n1 0.20590699640242022\n9 -0.4411395053963697\n"
        + "12 0.19791776246716491\n14 0.5937532874014948\n"

    expect run_command("train other day.txt") == CommandResult { exit_code: 3, stderr: no_model }
    expect run_command("status day.txt")
      == refusal(3, "that path isn't a folder, since it's a file or leads through one")
  })
}
