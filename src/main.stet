import ./phases

fn main() { Console.print("A swing has {phases.steps} steps.") }
