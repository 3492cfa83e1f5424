school,teacher,date,revision,morning,afternoon
Elm,T100,2026-11-23,1,4B,4B
Elm,T100,2026-11-24,1,4B,4B
Elm,T100,2026-11-25,1,4B,4B
Elm,T100,2026-11-30,1,4B,4B
Elm,T100,2026-12-01,1,4B,4B
