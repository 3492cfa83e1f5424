school,teacher,date,revision,morning,afternoon
Oak,T100,2026-12-01,1,,Art
Oak,T200,2026-12-01,1,Gym,Gym
