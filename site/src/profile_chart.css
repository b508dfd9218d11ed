.keyed.recorded::before { height: 0; border-top: 2px dotted; border-radius: 0 }
.agreed { --phase: #fff }
