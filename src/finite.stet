// A number that can be drawn, since it's neither infinite nor NaN.
pub type Finite = F64 where it.is_finite()
