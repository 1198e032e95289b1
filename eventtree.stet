// Routes events down and back up any tree.

pub module

import ./route

pub type Cycle<Node: Key + Copy + Owned> = route.Cycle<Node>
