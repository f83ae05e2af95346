// Memory for a kernel that has no heap yet.

pub module
