// A relay for messages whose sender chose the whole path.

pub module

import ./header
import ./hop

pub type HostId = header.HostId
pub type Segment = header.Segment
pub type Route = header.Route
pub type Header = header.Header
pub type Malformed = header.Malformed
pub type DropReason = hop.DropReason
