09:00  A mild morning
  207.2 MW generated = 205.0 served + 2.2 lost, with 0.0 unserved
  Dam line A       44%
  Dam line B       44%
  City line A      31%
  City line B      31%
  Long line        35%
  Transformer A    38%  tap +3
  Transformer B    38%  tap +3
  Village spur     39%
  Gas line         28%
  Dam 1.040, Junction 1.024, City 230 1.012, City 69 1.018, Village 1.014, Gas plant 1.020
Which failure would hurt most?
  Village spur   loses demand, 15 MW lost, Dam line A at 41%, City 230 at 1.012
  Gas line       isolates, Dam line A at 56%, City 230 at 0.994
  Dam line A     harmless, Dam line B at 80%, City 230 at 1.008
  Dam line B     harmless, Dam line A at 80%, City 230 at 1.008
  Transformer A  harmless, Transformer B at 78%, Village at 1.009
  Transformer B  harmless, Transformer A at 78%, Village at 1.009
  Long line      harmless, Dam line A at 55%, City 230 at 1.007
  City line A    harmless, City line B at 54%, City 230 at 1.008
  City line B    harmless, City line A at 54%, City 230 at 1.008

15:00  The air conditioners are on
  310.9 MW generated = 305.0 served + 5.9 lost, with 0.0 unserved
  Dam line A       69%
  Dam line B       69%
  City line A      55%
  City line B      55%
  Long line        56%
  Transformer A    64%  tap +9
  Transformer B    64%  tap +9
  Village spur     39%
  Gas line         46%
  Dam 1.040, Junction 1.010, City 230 0.986, City 69 1.016, Village 1.013, Gas plant 1.006

15:10  City line A is opened for maintenance
  312.9 MW generated = 305.0 served + 7.9 lost, with 0.0 unserved
  Dam line A       64%
  Dam line B       64%
  City line A       0%
  City line B     101%  OVERLOADED
  Long line        77%
  Transformer A    67%  tap +14
  Transformer B    67%  tap +14
  Village spur     39%
  Gas line         48%
  Dam 1.040, Junction 1.007, City 230 0.954, City 69 1.013, Village 1.009, Gas plant 0.976
Which failure would hurt most?
  City line B    NO SOLUTION
  Village spur   loses demand, 15 MW lost, City line B at 95%, City 230 at 0.956
  Long line      beyond limits, City line B at 172%, City 230 at 0.850
  Gas line       beyond limits, City line B at 145%, City 230 at 0.865
  Transformer A  beyond limits, Transformer B at 144%, City 230 at 0.920
  Transformer B  beyond limits, Transformer A at 144%, City 230 at 0.920
  Dam line A     beyond limits, Dam line B at 122%, City 230 at 0.921
  Dam line B     beyond limits, Dam line A at 122%, City 230 at 0.921

What if City line B were opened too?
  No solution was found for the part of the grid with bus 0: its generators can't hold the voltage within their MVAr limits.

What should be shed to relieve City line B?
  Shed 30 MW: Feeder 1
  280.9 MW generated = 275.0 served + 5.9 lost, with 0.0 unserved
  Dam line A       56%
  Dam line B       56%
  City line A       0%
  City line B      85%
  Long line        66%
  Transformer A    57%  tap +11
  Transformer B    57%  tap +11
  Village spur     39%
  Gas line         45%
  Dam 1.040, Junction 1.015, City 230 0.979, City 69 1.025, Village 1.022, Gas plant 1.000

And if City line B were opened too?
  Shed 135 MW: Feeder 1, Feeder 2, Feeder 3, Feeder 4, Village
  173.8 MW generated = 170.0 served + 3.8 lost, with 0.0 unserved
  Dam line A       14%
  Dam line B       14%
  City line A       0%
  City line B       0%
  Long line        95%
  Transformer A    30%  tap +5
  Transformer B    30%  tap +5
  Village spur     26%
  Gas line         34%
  Dam 1.040, Junction 1.034, City 230 1.004, City 69 1.026, Village 1.036, Gas plant 1.020
