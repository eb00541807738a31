# Reclaimed Tax Revisited
A library that corrects value-added tax that was reclaimed on an estimate, and then follows buildings
and equipment through years of changing use and their sale.
