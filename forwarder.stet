// A relay for messages whose sender chose the whole path.

pub module

import ./header

pub type HostId = header.HostId
pub type Segment = header.Segment
pub type Route = header.Route
pub type Header = header.Header
pub type Malformed = header.Malformed
