# Dim Lights Down the Line

Checks a village power network for low voltage, uneven phases and fuses too large to notice a fault
at the far end.
