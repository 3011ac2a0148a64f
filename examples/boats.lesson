lesson: Why do things float?
prior: mass, volume

choice: How to explore density
  option: Lab
    card: Measure the blocks
      minutes: 15
      needs: mass, volume
      teaches: density, displacement
  option: Demonstration
    card: Soda cans in the tank
      minutes: 8
      teaches: density
end

card: Build a boat
  minutes: 20
  needs: density
