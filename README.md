# mehndi
A Stet package that bends bitmap ornaments along drawn paths, for planning henna designs.
