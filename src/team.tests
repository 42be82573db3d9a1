// Runs several copies of the real main on a simulated machine.
import extra/tui
import server/scenarios { HostProcess, becomes_true, start_command }
import ./main as program

fn screen(process: HostProcess) -> Text {
  var pane = tui.Pane.new(80, 24, 0)
  _ = pane.push(process.terminal_output().bytes)
  pane.frame(0).text()
}

fn comes_to_show(process: HostProcess, text: Str) -> Bool {
  becomes_true(5s, () => screen(process).contains(text))
}

test "two copies that race for a column keep its limit, and a power cut loses nothing"
    with scenarios {
  scenarios.run(program.main, autostart: false, () => {
    copies = [
      start_command("team.json", has_terminal: true),
      start_command("team.json", has_terminal: true),
    ]
    for process in copies { expect comes_to_show(process, "Doing 0/3") }
    for process in copies { process.type_text("nOne\rLnTwo\rL") }
    for process in copies {
      expect comes_to_show(process, "Doing 3/3 full") and comes_to_show(process, "To do 1")
    }

    scenarios.power_loss()
    again = start_command("team.json", has_terminal: true)
    expect comes_to_show(again, "Doing 3/3 full") and comes_to_show(again, "To do 1")
    again.type_text("q")
    expect again.wait_for_exit(5s) == 0
  })
}
