# meshsweep
Finds how much of a step a deforming triangle mesh can take before it collides with itself.
