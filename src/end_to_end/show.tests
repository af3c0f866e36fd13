// The show command.
import server/scenarios { run_command }
import ./harness { with_tool }

test "show draws each piece and each silhouette" with scenarios {
  with_tool(() => {
    shown = run_command("show one")
    expect shown.exit_code == 0
    expect shown.stdout.contains("Piece half2, area 0.5\n  0   1\n0 +---+\n  |B/\n1 +\n")
    expect shown.stdout.contains("Picture square, area 1\n  0   1\n0 +---+\n  |. .|\n1 +---+\n")
    expect run_command("show shapes").stdout.contains("Picture big, area 4\n")
  })
}
