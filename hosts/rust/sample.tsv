A1	late 18th century, altered about 1850
A2	1790 or 1810?
A3	Ming dynasty, with later mounts
A4	ca. 500-480 B.C.
A5	Sèvres, not before 1756
A6	n.d.
A7	AH 1250
A8	Edo period (1615-1868), 18th century
A9	Ming dynasty, 18th century
