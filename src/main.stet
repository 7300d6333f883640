// The command line comes once there are links to print.
fn main() {}
