# odds

Exact odds for pools of hundreds of dice, as a Stet package.
