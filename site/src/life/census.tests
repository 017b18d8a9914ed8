// Valleys for the tests of the chronicle and the borders to count.
pub const lefts = Census { left: 10 }
pub const rights = Census { right: 10 }
pub const divided = Census { left: 5, right: 5 }
pub const too_few = Census { left: 3 }
