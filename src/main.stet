// drainage: a tiled terrain store. Its commands come once the engine below them is there.
fn main() {}
