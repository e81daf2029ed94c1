// A file that the page saved before it knew of set points or breaks. It's that page's example, with
// a boundary at HV-506 and Low-pressure outlet reviewed.
pub const file =
  `{"made_on":"a09a3800c9e19541","boundaries":["FL-101","HV-205","HV-206","FL-301","HV-306",`
    + `"HV-307","NRV-301","FL-501","PCV-501","PCV-502","PSV-601","NRV-601","HV-801","HV-506"],`
    + `"sections":[{"seed":"G-101.1","name":"Station inlet","color":"yellow",`
    + `"intent":"Take gas from the pipeline, and shut it off in an emergency.",`
    + `"operating_pressure":70.00,"reviewed":["G-100.1","G-100.2","G-100.3","G-100.4","G-100.5",`
    + `"G-101.1","G-101.2"],"marked_with":{"operating_pressure":70.00,"ratings":{"ESD-101":102.00,`
    + `"HV-101":102.00,"TP-100":100.00,"FL-101":100.00,"IJ-101":94.00}}},{"seed":"G-201.2",`
    + `"name":"Filters","color":"blue","intent":"Remove dust and liquids ahead of the meters.",`
    + `"operating_pressure":70.00,"reviewed":["G-100.6","G-201.1","G-201.2","G-201.3","G-201.4",`
    + `"G-201.5","G-202.1","G-202.2","G-202.3","G-202.4","G-202.5","D-203.1","D-204.1","G-300.1"],`
    + `"marked_with":{"operating_pressure":70.00,"ratings":{"HV-201":102.00,"HV-202":102.00,`
    + `"HV-203":102.00,"HV-204":102.00,"HV-205":102.00,"HV-206":102.00,"FL-101":100.00,`
    + `"FL-301":100.00,"F-201":85.00,"F-202":79.50}}},{"seed":"G-302.4","name":"Meter runs",`
    + `"color":"pink","intent":"Measure the flow and quality of the gas for billing.",`
    + `"operating_pressure":70.00,"reviewed":[]},{"seed":"G-304.3","name":"Preheater",`
    + `"color":"green","intent":"Warm the gas so that it stays above freezing once it's let down.",`
    + `"operating_pressure":70.00,"reviewed":[]},{"seed":"G-502.1","name":"Regulator inlet",`
    + `"color":"orange","intent":"Feed the duty and standby regulators.",`
    + `"operating_pressure":70.00,"reviewed":[]},{"seed":"G-600.1","name":"Low-pressure outlet",`
    + `"color":"violet","intent":"Deliver odorized gas to the town main.",`
    + `"operating_pressure":16.00,"reviewed":["G-501.4","G-501.5","G-502.5","G-502.6","G-502.7",`
    + `"G-503.3","G-600.1","G-600.2","G-600.3","G-600.4","G-600.5","G-600.6","G-600.7","G-601.1",`
    + `"O-602.3","F-800.1"],"marked_with":{"operating_pressure":16.00,"ratings":{"PCV-501":100.00,`
    + `"ESD-601":19.60}}}],"ratings":{"ESD-101":{"pressure":102.00,"source":"nameplate"},`
    + `"HV-101":{"pressure":102.00,"source":"nameplate"},"HV-201":{"pressure":102.00,`
    + `"source":"nameplate"},"HV-202":{"pressure":102.00,"source":"nameplate"},`
    + `"HV-203":{"pressure":102.00,"source":"nameplate"},"HV-204":{"pressure":102.00,`
    + `"source":"nameplate"},"HV-205":{"pressure":102.00,"source":"nameplate"},`
    + `"HV-206":{"pressure":102.00,"source":"nameplate"},"TP-100":{"pressure":100.00,`
    + `"source":"datasheet"},"FL-101":{"pressure":100.00,"source":"datasheet"},`
    + `"FL-301":{"pressure":100.00,"source":"datasheet"},"FT-301":{"pressure":100.00,`
    + `"source":"datasheet"},"FT-302":{"pressure":100.00,"source":"datasheet"},`
    + `"PCV-501":{"pressure":100.00,"source":"datasheet"},"IJ-101":{"pressure":94.00,`
    + `"source":"certificate"},"F-201":{"pressure":85.00,"source":"nameplate"},`
    + `"E-401":{"pressure":85.00,"source":"nameplate"},"F-202":{"pressure":79.50,`
    + `"source":"certificate"},"HV-308":{"pressure":51.00,"source":"nameplate"},`
    + `"ESD-601":{"pressure":19.60,"source":"nameplate"}},"concerns":[{"id":"1","tag":"HV-308",`
    + `"text":"A Class 300 valve has been fitted in a Class 600 line. Replace it.",`
    + `"severity":"high","owner":"Priya","is_closed":false},{"id":"2","tag":"F-202",`
    + `"text":"The shell was derated after corrosion was found. When is it next inspected?",`
    + `"severity":"medium","owner":"Tomas","is_closed":false},{"id":"3","tag":"HV-305",`
    + `"text":"If the crossover leaks, some gas is metered twice. Add a seat test.",`
    + `"severity":"low","owner":"Priya","is_closed":false},{"id":"4","tag":"ESD-101",`
    + `"text":"Confirm that it closes on loss of actuator gas.","severity":"medium","owner":"Ines",`
    + `"is_closed":true}]}`
