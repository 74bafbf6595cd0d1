// These tests play the spooler, against the real main on a simulated network.
import server/scenarios { checkpoint }
import /src/helpers { exchange, framed }

with scenarios

fn with_printer(flags: [Str], scene: fn()) {
  settings: List<Str> = ["--listen", "127.0.0.1:8090", "--roll", "R"]
  scenarios.run(main, settings: settings + flags, scene)
}

test "a label comes out once, however its frame is damaged or repeated" {
  with_printer([], () => {
    since = checkpoint()
    print = framed(2, "PRINT R-1 p1 1 X1:1")
    expect exchange("link", framed(1, "ASK *")) == framed(1, "REPORT R-1 *")
    expect exchange("link", print.replace("X1:1", "X1:7")) == ""
    expect exchange("link", print.replace("\n", "\r\n")) == ""
    expect exchange("link", "{"x".repeat(600)}\n") == ""
    expect exchange("link", print + print) == framed(2, "REPORT R-2 R-1 p1 1 X1:1")
    expect since.output() == "R-1 p1 1 X1:1\n"
  })
}

test "a frame has 512 bytes at most, with its newline" {
  with_printer([], () => {
    padded = framed(1, "PRINT R-1 p1 {"0".repeat(485)}1 N")
    expect padded.size == 513 and exchange("link", padded) == ""
    expect exchange("link", framed(1, "PRINT R-1 p1 {"0".repeat(484)}1 N")) != ""
  })
}

test "a question waits for a print that has begun" {
  with_printer(["--print-time", "2500ms"], () => {
    expect exchange("first", framed(1, "PRINT R-1 p1 1 N")) == ""
    expect exchange("second", framed(1, "ASK R-1")) == ""
    expect exchange("second", "") == framed(1, "REPORT R-2 R-1 p1 1 N")
  })
}

test "a print that's overtaken by a question on a later connection never happens" {
  with_printer(["--fault", "1=delay_command"], () => {
    since = checkpoint()
    expect exchange("first", framed(1, "PRINT R-1 p1 1 N")) == ""
    expect exchange("second", framed(1, "ASK R-1")) == framed(1, "REPORT R-1 R-1")
    scenarios.wait(15s)
    expect exchange("second", framed(2, "ASK R-1")) == framed(2, "REPORT R-1 R-1")
    expect since.output() == ""
  })
}

test "each fault does what its name says" {
  fault = each(Fault.all)
  with_printer(["--fault", "1={fault.name}"], () => {
    since = checkpoint()
    reply = exchange("link", framed(1, "PRINT R-1 p1 1 N"))
    intact = framed(1, "REPORT R-2 R-1 p1 1 N")
    expect match fault {
      :lose_command | :damage_command | :delay_command => reply == ""
      :lose_reply | :hang_up | :forget => reply == ""
      :repeat_command => reply == intact
      :damage_reply => reply != intact and reply != ""
      :repeat_reply => reply == intact + intact
      :jam => reply == framed(1, "REPORT R-2 R-1")
    }

    is_unprinted = fault is :lose_command | :damage_command | :delay_command | :jam
    expect since.output() == if is_unprinted { "" } else { "R-1 p1 1 N\n" }
  })
}
