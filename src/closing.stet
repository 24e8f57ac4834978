// The centre's closing time.
import time

// A time on the local clock, from 00:01 to 23:59.
pub data ClosingTime { hour: time.Hour, minute: time.MinuteOrSecond } where hour > 0 or minute > 0
