fn covers_name(exception: Exception, name: Str) -> Bool {
  covers(exception, Process { pid: 210, name })
}

test "digits are a PID, and never a name" {
  expect covers_name(each("210", "0210"), "ssh-agent")
  digits = each("21", "2100", "0", "99999999999999999999210")
  expect not covers_name(digits, digits)
  expect not covers_name(each("+210", " 210", "210 "), "ssh-agent")
}

test "anything else has to be the whole name" {
  expect covers_name("ssh-agent", "ssh-agent") and covers_name("7z", "7z")
  expect not covers_name(each("ssh", "agent", "ssh-agent2", "SSH-AGENT", "ssh*"), "ssh-agent")
}

test "a name is spelled as the report shows it" {
  expect covers_name(`vi\r`, "vi\r") and not covers_name("vi\r", "vi\r")
  expect covers_name(each("[pool]", `"[pool]"`), "[pool]")
  expect covers_name(`""`, "")
  expect not covers_name(`"vim"`, "vim")
}
