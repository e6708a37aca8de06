// The server's clock, as it's sent to the page's countdown.
import json { Json }

pub data ServerTime is Json { now: Moment }
