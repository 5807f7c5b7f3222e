// A power flow solver for a training simulator. C calls each `export fn` here.
