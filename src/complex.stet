// Complex numbers, for voltages, currents and admittances, and for power as MW + j MVAr.

pub data Complex { re: F64 = 0.0, im: F64 = 0.0 }
pub Complex is vector

pub fn Complex.polar(magnitude: F64, radians: F64) -> Complex {
  Complex { re: radians.cos(), im: radians.sin() } * magnitude
}

pub fn Complex.times(self, other: Complex) -> Complex {
  Complex { re: @re * other.re - @im * other.im, im: @re * other.im + @im * other.re }
}

pub fn Complex.conjugate(self) -> Complex { Complex { re: @re, im: -@im } }

pub fn Complex.inverse(self) -> Complex { @conjugate() / (@re * @re + @im * @im) }
