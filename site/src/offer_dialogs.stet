// The dialogs that make an offer or decline one.
import ../../src/offers
import ../../src/shown { ShownItem, ShownOffer }
import ./parts { FormButtons, FormDialog, ItemTitle, NoteField }
import ./receiver_picker { ReceiverPicker }

pub view PassOnDialog(item: ShownItem, on.close) {
  <FormDialog label="Pass to a colleague" on.close={on.close()}>
    // allow(unchecked-edit): The fields start blank, and replace nothing.
    <form
      on.submit={
        _ = await Server.offers.pass_on(item.id, form)
        await on.close()
      }
    >
      <h2>"Pass to a colleague"</h2>
      <ItemTitle details={item.details}>
        <small>"It stays on your list until they accept."</small>
      </ItemTitle>
      <ReceiverPicker except_id={item.holder.id}>
        <NoteField label="Note (optional)" placeholder="It's on your desk, with the charger."/>
      </ReceiverPicker>
      <FormButtons submit="Send offer" on.cancel={on.close()}/>
    </form>
  </FormDialog>
}

pub view IssueDialog(item: ShownItem, on.close) {
  <FormDialog label="Issue this item" on.close={on.close()}>
    // allow(unchecked-edit): The fields start blank, and replace nothing.
    <form
      on.submit={
        _ = await Server.offers.issue(item.id, form)
        await on.close()
      }
    >
      <h2>"Issue this item"</h2>
      <ItemTitle details={item.details}>
        <small>"It stays with the office until they accept."</small>
      </ItemTitle>
      <ReceiverPicker except_id={none}>
        <NoteField label="Note (optional)" placeholder="Collect it from reception."/>
      </ReceiverPicker>
      <FormButtons submit="Issue it" on.cancel={on.close()}/>
    </form>
  </FormDialog>
}

pub view GiveBackDialog(item: ShownItem, on.close) {
  <FormDialog label="Return to the office" on.close={on.close()}>
    // allow(unchecked-edit): The fields start blank, and replace nothing.
    <form
      on.submit={
        _ = await Server.offers.give_back(item.id, form)
        await on.close()
      }
    >
      <h2>"Return to the office"</h2>
      <ItemTitle details={item.details}>
        <small>"It stays on your list until a manager accepts it."</small>
      </ItemTitle>
      <NoteField label="Note (optional)" placeholder="I left it at reception."/>
      <FormButtons submit="Return it" on.cancel={on.close()}/>
    </form>
  </FormDialog>
}

pub view DeclineDialog(offer: ShownOffer, on.close) {
  <FormDialog label="Decline this offer" on.close={on.close()}>
    // allow(unchecked-edit): The fields start blank, and replace nothing.
    <form on.submit={await Server.offers.decline(offer.id, form)}>
      <h2>"Decline this offer"</h2>
      <ItemTitle details={offer.details}>
        <small>"It will stay with {offer.giver.name}."</small>
      </ItemTitle>
      <NoteField label="Reason (optional)" placeholder="It never reached me."/>
      <FormButtons submit="Decline it" on.cancel={on.close()}/>
    </form>
  </FormDialog>
}
