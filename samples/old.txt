  SCENE 1

  The lamp room of a lighthouse. Night.
  Wind worries at the glass.

                      MARTA
            Is there oil enough?

                      TOMAS
                 (not looking)
            There is oil.

                      MARTA
            That isn't what I asked. My father
            kept this light for thirty years
                      (MORE)
                                                       2.

                           MARTA (CONT'D)
                 and never once let it go out.

       The flame gutters.

                           MARTA (CONT'D)
                 TOMAS

                           TOMAS
                 I see it.
                                                       3.

SCENE 2

The rocks below. Dawn.

                    TOMAS
          No wreckage.

                    MARTA
          Not on this side.

She walks on. He follows.
