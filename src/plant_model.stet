// This part has no code. It's here so that the slow model can have a file of its own,
// plant_model.tests, and still step the plant a day at a time and read its private fields.
part of plant
