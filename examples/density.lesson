lesson: Why do things float?
prior: mass, volume

card: Warm-up: heavy or light?
  minutes: 5
  needs: mass
  note: Pass round the cork and the steel ball.

choice: How to explore density
  option: Lab
    card: Measure the blocks
      minutes: 15
      needs: mass, volume
      teaches: density, displacement
    choice: Time to spare?
      option: Yes
        card: Graph the results
          minutes: 10
          needs: density
      option: No
    end
  option: Demonstration
    card: Soda cans in the tank
      minutes: 8
      needs: mass, volume
      teaches: density
end

card: Predict what floats
  minutes: 12
  needs: density
  teaches: buoyancy
