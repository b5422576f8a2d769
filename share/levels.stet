// Heights on the river's gauge.

// Metres, to the centimetre.
pub type Height = Decimal(2)

pub type Level = Height where 0 <= it <= 20, "Enter a level from 0 to 20 metres, such as 1.85."

pub fn metres(height: Height) -> Text { "{height} m" }

expect metres(1.5) == "1.50 m"
