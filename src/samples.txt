// Exercises to try. These open when no file is named.

# Quadratics
Quadratic formula: x = (-b +- sqrt(b^2 - 4ac))/(2a)
Factor: x^2 + 5x + 6 = 0
Complete the square: a(x + b/(2a))^2 - (b^2 - 4ac)/(4a)
Two squares: p^2 - q^2 = (p + q)(p - q)

# Fractions
Add: 3/4 + 5/6 - 1/12
Simplify: (1/x - 1/y)/(1/x^2 - 1/y^2)
Continued fraction: 1 + 1/(2 + 1/(2 + 1/(2 + 1/2)))
Subtract: (2x + 1)/(x - 3) - (x - 4)/(x + 2)

# Roots
Rationalize: 6/(sqrt(5) - sqrt(2))
Golden ratio: phi = (1 + sqrt(5))/2
Pendulum: T = 2pi sqrt(L/g)
Distance: d = sqrt((x_2 - x_1)^2 + (y_2 - y_1)^2)
Cube root: cbrt(27x^6) + root(4, 16y^8)

# Powers and logarithms
Compound interest: A = P(1 + r/n)^(nt)
Same base: 2^(3x - 1) = 4^(x + 2)
Combine logs: log_2(x + 3) + log_2(x - 3) = 4
Bell curve: f(x) = 1/(sigma sqrt(2pi)) * e^(-(x - mu)^2/(2sigma^2))

# Brackets and inequalities
Mind the signs: 7a - (3b - 2a) - 4(a - (b - 5)) + 9
Long polynomial: 3x^6 - 5x^5 + 2x^4 - 7x^3 + x^2 - 11x + 13
Absolute value: |2x - 5| <= 9
Between: -1 < (3 - 2x)/5 <= 7

# Trigonometry
Identity: sin^2 theta + cos^2 theta = 1
Law of cosines: c^2 = a^2 + b^2 - 2ab cos(gamma)
Half angle: sin(x/2) = +-sqrt((1 - cos x)/2)
