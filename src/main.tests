// These tests run the real main on a simulated machine.
import server/scenarios { CommandResult, run_command, write_file }

fn with_tool(scene: fn()) {
  scenarios.run(main, autostart: false, files: [("junk", "?")], scene)
}

fn write_image(path: Str, contents: image.Image) {
  write_file(path, image.encode(contents) else panic("the image is small"))
}

fn trouble(message: Str) -> CommandResult {
  CommandResult { exit_code: 2, stderr: "heapjudge: {message}\n" }
}

test "show lists an image, or says why it can't" with scenarios {
  with_tool(() => {
    write_image("empty", image.Image { base: 0x1000 })
    expect run_command("show empty") == CommandResult { stdout: "heap of 0 bytes at 0x1000\n" }
    expect run_command("show absent") == trouble(`"absent": no such file or folder`)
    expect run_command("show junk")
      == trouble("junk isn't a heap image: it doesn't begin with a HEAPIMG1 preamble")
  })
}
