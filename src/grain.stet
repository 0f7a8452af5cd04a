// A quantity of grain: how much there is, how wet it is and what's in it.
import ./composition { Composition }
import ./fraction { Fraction }

pub data Grain { grams: Fraction, moisture: Fraction, mix: Composition }
