// Things that change over time, and are kept as a log of what they became and when.

pub data Dated<T> { at: Moment, value: T }
