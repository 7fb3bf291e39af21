P6
12 8
255
^MH_M^^R`Y,GQ=AM7IfIVfMT_FRM0;T2<P?H`EQ^GV]FSP4>J4EO)EbFSSBZmUPP<<Y4DJ:BgDTkDVdHSW>EQ2BY=;XGU_HVfKZI:DI>:IEHdQZ\L[aJRT5?J3CR6=dLZ`HWjJTK6GT>:T3EVJPhK[`TRZ6=U6BI6C^LHgH[`GRQ;@L:FG3?kPXeDZ`F^I?CK9>Q5<oGYbMN]9YR2FSGCU;FbHXhDNbSSG<FZ9LL=C\I[hHZgOUR4BQ4AQ9G]HU`LRhINT@8O8GX7:eOVbF`\BYQ;DY??U29