// Finds the best trade-offs among routes that spend and refill several resources, such as time,
// money and charge, while staying within limits at every step.

pub module

import ./resources

pub type Better = resources.Better
pub type Resource = resources.Resource
pub type Entry = resources.Entry
