// The handle that callers hold. Only this package can make one.

pub type Object { pub readonly index: u32 }

Object is Equal

pub fn object_at(index: u32) -> Object { Object { index } }
