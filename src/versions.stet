// Takes the version out of an executable's file name, to tell which program it is.
//
// There are two ways, since each of their users would sooner spare a process than have it quit. To
// take a program for an interpreter can lead to "Quit", so that goes by the stricter. To take it
// for a launcher keeps it from being quit for its children, so that goes by the looser.

const version_chars = ascii_set("0123456789.-")

pub fn trim_end(file_name: Str) -> Str { file_name.trim_end_chars(version_chars) }

pub fn trim_both_ends(file_name: Str) -> Str { file_name.trim_chars(version_chars) }

expect trim_end("python3.12") == "python" and trim_end("3python") == "3python"
expect trim_both_ends("zsh-5.9") == "zsh" and trim_both_ends("5.9-zsh") == "zsh"
