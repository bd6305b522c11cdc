# A village with a ridge line and a river line. The ridge has outgrown its wire.
generator hydro volts=230 ohms=0.3

wire al50 ohms-per-km=0.641 amps=140
wire al25 ohms-per-km=1.2   amps=90
wire cu6  ohms-per-km=3.08  amps=40

pole plaza  from=hydro  metres=250 wire=al50 phases=ABC fuse=63
pole school from=plaza  metres=180 wire=al25 phases=ABC
pole ridge1 from=school metres=420 wire=cu6  phases=A
pole ridge2 from=ridge1 metres=150 wire=cu6  phases=A
pole river1 from=plaza  metres=300 wire=al25 phases=BC fuse=32
pole river2 from=river1 metres=200 wire=al25 phases=C

house Clinic       pole=plaza  phase=B watts=1200
house Shop         pole=plaza  phase=C watts=900
house School       pole=school phase=B watts=800
house Ana Quispe   pole=school phase=A watts=450
house Luis Mamani  pole=ridge1 phase=A watts=600
house Rosa Condori pole=ridge2 phase=A watts=550
house Juan Huanca  pole=ridge2 phase=A watts=400
house Grain mill   pole=river1 phase=B watts=1500
house Elena Apaza  pole=river2 phase=C watts=700
