// Learning events with train, and what status and weights then print.
import server/scenarios { CommandResult, check_concurrent, run_command, write_file }
import ../main { with_tool }
import ./helpers { Kind, no_model, output_of, with_model }

test "training adds to a model, from a pipe or a file" with scenarios {
  with_model(() => {
    expect run_command("train m", input: "1 a=2 b=-1\n")
      == CommandResult { stderr: "learned 1 event, 1 in all\n" }
    expect output_of("weights m") == "bias 0.25\n1 -0.25\n10 0.5\n"  // b has slot 1, and a has 10.

    write_file("more", "0 a=1\r\n\n \n1\n")
    expect run_command("train m more") == CommandResult { stderr: "learned 2 events, 3 in all\n" }
    expect run_command("train m") == CommandResult { stderr: "learned 0 events, 3 in all\n" }
  })
}

test "training needs a model and its input" with scenarios {
  with_model(() => {
    expect run_command("train n", input: "1\n") == CommandResult { exit_code: 3, stderr: no_model }
    expect run_command("train m x")
      == CommandResult { exit_code: 2, stderr: "trainer: \"x\": no such file or folder\n" }
  })
}

test "two trainers at once take turns" with scenarios {
  with_model(() => {
    check_concurrent(
      "train m",
      "train m",
      reads: ["weights m"],
      busy: ["busy"],
      first_input: "1 a=1\n",
      second_input: "0 a=2\n",
    )
  })
}

// The losses are those of the scores 0.5 and 0.679178699175393, for a 1 and then a 0.
test "status measures each event once, and no question, bad line or skipped event" with scenarios {
  with_model(() => {
    _ = output_of("train m", "? a=1\n1 a=2 b=-1\n")
    expect run_command("train m --after 0", input: "1 a=2 b=-1\n? a=1\n\n0 a=1\n1 a\n").exit_code
      == 1
    _ = output_of("score m", "a=1\n")
    expect output_of("status m").lines()[5..] == [
      "method plain",
      "measured 2",
      "loss 0.915009",
      "recent-loss 0.915009",
      "baseline-loss 0.693147",
      "bad-lines 0",
    ]
  })
}

test "an adaptive model learns from raw values" with scenarios {
  with_tool(() => {
    expect output_of("init m {Kind.adaptive.options()}") == ""
    expect output_of(
      "train m",
      "? price=200\n1 price=200 ad=1\n? price=50\n0 price=150 price=250 lunch=0\n\n1 ad=-2\n? ad=1\n",
    ) == "0.5\n0.5694257213599629\n0.5461619611082683\n"
    expect output_of("score m", "price=400\nprice=1e20\nprice=100\nad=1 ad=-1\nlunch=7\n").lines()
      == [
        "0.5422500273723052", "0.5422500273723052", "0.5452013181716822", "0.5461843868866286",
        "0.5461843868866286",
      ]
    expect output_of("weights m")
      == "bias 0.18526564662803813\n0 -0.00018094933533946422 2\n1 -0.015861570199050268 400\n"
    expect output_of("status m")
      == "events 3\nslots 16\nrate 0.5\nmethod adaptive\n"
        + "measured 3\nloss 0.818243\nrecent-loss 0.818243\nbaseline-loss 0.636514\nbad-lines 0\n"
  })
}

// The first event takes the bias so high that the second has no error.
test "weights lists an adaptive slot that has a scale, even if its weight is zero" with scenarios {
  with_tool(() => {
    _ = output_of("init m --adaptive --slots 16 --rate 1000")
    _ = output_of("train m", "1\n1 a=-3\n")
    expect output_of("weights m").lines()[1..] == ["10 0 3"]
  })
}
