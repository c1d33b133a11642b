// A relay for messages whose sender chose the whole path.

pub module
